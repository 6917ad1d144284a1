# Reviews

## 2027-01-09, of 2c98c8d

Three small bugs, and none breaks a rule of SPEC.md. Each was seen in the built page, in Chromium.
The saved games named below are made by the tests' helpers.

### Bugs, worst first

**1. A yes to emptying one line's jar can empty another line's.**

- Input: open the page in two windows, on a game with Agnes in a jar, and rename her "Sunny". In the
  first, press Empty jar and leave "Empty Sunny's jar?" open. In the second, start a new fountain,
  take a core and hatch an egg. Go back to the first and press "Empty it".
- Right: it's refused, as it is when the other window has only put a new line in her jar. Sunny went
  with the old fountain, and README.md says that a jar is emptied only after a yes.
- Seen: the question still names Sunny, and the new fountain's first line is emptied for good, with
  no warning. A Rename that's left open in the same way renames the new fountain's line.

**2. In an era's last year, the advice says to wait for a spring that won't come.**

- Input: `played(31, :watch, 300)`, which is five years of doing nothing. Begin spring, take cores at
  spots 8 and 11, and hatch an egg from 1660 and one from 1755. After 11 days, test the first for fish
  and the second for salt, as advised.
- Right: a step that could help in 2032, or else that there's none. That's the era's last summer,
  and no more cores come until the next era, which empties the jars.
- Seen, on day 12 of spring: "2032 brings heat, fish and salt. No old egg is a match for that. Wait for
  next spring's cores, to find an egg from 1540, a layer that knew heat." A player who follows only the
  advice from that last spring is told to wait like this on 10 of seeds 0 to 39.

**3. A Hebrew or Arabic name scrambles the chance beside it.**

- Input: `four_lines()`. Rename Dido "ليلى", look at Clara's jar, and pick "2032: heat, fish and salt".
- Right: her name and then "0–50%", as it reads for Dido. A name is to be shown just as typed, and
  README.md gives a chance from its lowest to its highest.
- Seen, from left to right: "50–0", her name, and then "%". With "שרה" it's "50%–0" and then her name.
  If both parents have such names, "Daughter of" and the book's From column put the father on the
  left, where other lines have the mother. The page's text is in order, so it only shows on screen.

### Gaps for the owner to decide

- **Full storage loses play.** With the browser's storage filled, a rename and nine days went on behind
  "Your changes couldn't be saved on this device", and a reload lost them. README.md says so. A game
  gets there by itself (50 eras made a 4.3 MB save), and then nothing in the page frees room, short of
  a new fountain. Should it drop old eggs, or offer the save as a file?
- **Two lines may share a name.** With Berta and Dido both "Twin", Clara's list of fathers has "Cross
  with Twin" twice, one worth 0% and the other 100%. The advice and the question before emptying a jar
  have only that name to go by. Should Rename warn of it, or refuse?
- **A name can be invisible.** A lone U+200B, U+200D or U+3164 is accepted. She can be renamed again.
- **Release can end a fed line,** though the page says that one flea stays "to keep the line going".
  She can die of age before she clones. That happened in 1 of 1,972 releases from a 72-day-old jar.
  Should she be spared?

### What else was tried, and held

- 360 eras on 40 seeds, by players who mix the advice with random moves. Nothing panicked, no advised
  move was refused or went round in circles, the book held each jar's true copies and lost no line,
  and each era's save read back the same.
- Names of 16 and 17 joined emoji, flags, combining accents, Devanagari, wide spaces, tabs, newlines,
  quotes, `__proto__`, half a surrogate pair and another line's name.
- Double clicks on cores, hatching, the cards and the dialogs' buttons, at five widths from 390 to
  1920. None spent a second core, and a second click that landed on another Hatch did nothing.
- Cancelling a change of father by keyboard, and renaming while another window runs.
- A save that was cut short, which is reported and set aside, and one from before the stud book.
- A 50-era save. Fast keeps its pace, and the book scrolls through all 835 lines and renames the
  oldest, at 1366 and 320 wide.

Not tried: another browser, a real phone, a screen reader, or killing the browser.

## 2027-01-09, a second review, of c0d18aa

Three more bugs. Two are advice that costs stars, and none breaks a rule of SPEC.md. Each was seen in
the built page, in Chromium. The three above weren't tried again, and no code has changed since.
"Follow the advice" means `follow` in follower.tests, as often as it has a move, before each day.

### Bugs, worst first

**4. In spring the advice drops the line that it had you breed, which loses the second star.**

- Input: `Game(0)`. Follow the advice through 2027, but leave "Hatch one of the eggs in Agnes's jar"
  until winter. Hatch it. The advice says "2028 brings heat. Clara can bear it. Release her line that
  spring." Begin spring, and do as it says.
- Right: to wait a few days for Clara, who is a child of both, since summer is 20 days off. Testing and
  releasing her on day 11 earns two stars. README.md says that the advice breeds for both stars, and
  still says when to release.
- Seen, on day 1: "Agnes can bear it. Release her line soon", with no word that this ancestor is worth
  only one star. Once she's in, the advice turns to 2029, and never asks for Clara's release. The summer
  ends with 110 fleas, none of them a descendant or a child of both, and one star. It goes that way on
  36 of seeds 0 to 39, which is every one that has such an egg that winter.
- The release can also be dropped with no move at all, when enough ancestors wake by themselves. Follow
  the advice from `Game(28)`. In winter 2372 it says to release Rosa 2 that spring, and on day 1 it has
  gone on to 2374. That summer earns one star, and releasing her earns two. This way is rare.

**5. After a late release, the advice counts a summer as provided for while it's being lost.**

- Input: `Game(7)`. Follow the advice through 2027, begin spring, and do nothing until day 35. It says
  "Flora can bear it. Release her line soon". Release her.
- Right: to release Greta too, who is on the shelf with a tested heat of 7. The fountain has 18 fleas,
  and needs 40 from day 38. Releasing her at once earns a star.
- Seen: the advice turns to 2029 and stays there, and the summer earns no star, with 34 at its lowest.
  Of seeds 0 to 39, it asks for a release that day on 15. On 6 of those it earns no star, where
  releasing every line that's known to bear the summer, on each day, earns two.
- In the last summer it says so outright. Follow it from `Game(29)` until 2032, wait until day 37, and
  release Thea. "The fountain looks ready." shows on days 37, 40 and 44, and the summer earns no star.

**6. On a phone 320 wide, the page is wider than the screen.**

- Input: `four_lines()`, which is in summer, in a tab with `add_touch_screen()` and `resize(320, 700)`.
- Right: nothing scrolls sideways, as case 7 of TICKET.md asks.
- Seen: the page is 331 wide, and the end of the Fast button is off the screen.
  `overflows_horizontally(css("html"))` is true, and is false without the touch screen, which no test
  turns on. Widths from 344 to 412 fit.

### Gaps for the owner to decide

- **The mud loses its years.** Layers are pressed thinner with each era, and by the seventh none has its
  year beside it. The advice still names layers by year, and the list of cores leaves out one of your
  own until it has given an egg. Should a spot's tip say which layers its eggs are in?

### What else was tried, and held

- SPEC.md's three rules in the built page, since its proofs are experimental. Random clicks played 14
  eras, and a separate script checked each of 6,694 saves against the one before. At 580 pauses it also
  checked the shelf, the census, the chosen father and the Feed switch, and that each chance shown held
  the true one, counted from the real genes.
- The calm summer earns both stars with no move on all of 3,000 seeds. In three eras on each of 300
  seeds, a daily follower of the advice never lost a summer that it had long counted as provided for.
- Enter held down on seven controls, Escape on two stacked dialogs, a name typed through an input
  method, a selection dragged out of the name's field, and the list of fathers left open as days pass.
- A double click or a quick double tap on "Begin spring" takes no core, even once the mud has risen
  under that button. A second tap 0.4 seconds later does take one.
- Storage that the browser blocks, where the page warns and plays on. Leaving the page and coming Back,
  with and without a move in another window. Forced colors, and that every control has a name.
- Touch screens from 320 to 1366 wide, and a phone on its side. On a tablet, the advice overlaps the
  foot of the header's buttons by a few pixels once the page has scrolled.

Not tried: another browser, a real phone, a screen reader, or killing the browser.
