# Reviews

## 2027-01-09, of 2c98c8d

Three small bugs, and none breaks a rule of SPEC.md. Each was seen in the built page, in Chromium.
The saved games named below are made by the tests' helpers.

### Bugs, worst first

**1. A yes to emptying one line's jar can empty another line's.**

- Input: open the page in two windows, on a game with Agnes in a jar, and rename her "Sunny". In the
  first, press Empty jar and leave "Empty Sunny's jar?" open. In the second, start a new fountain,
  take a core and hatch an egg. Go back to the first and press "Empty it".
- Right: it's refused, as it is when the other window has only put a new line in her jar. Sunny went
  with the old fountain, and README.md says that a jar is emptied only after a yes.
- Seen: the question still names Sunny, and the new fountain's first line is emptied for good, with
  no warning. A Rename that's left open in the same way renames the new fountain's line.

**2. In an era's last year, the advice says to wait for a spring that won't come.**

- Input: `played(31, :watch, 300)`, which is five years of doing nothing. Begin spring, take cores at
  spots 8 and 11, and hatch an egg from 1660 and one from 1755. After 11 days, test the first for fish
  and the second for salt, as advised.
- Right: a step that could help in 2032, or else that there's none. That's the era's last summer,
  and no more cores come until the next era, which empties the jars.
- Seen, on day 12 of spring: "2032 brings heat, fish and salt. No old egg is a match for that. Wait for
  next spring's cores, to find an egg from 1540, a layer that knew heat." A player who follows only the
  advice from that last spring is told to wait like this on 10 of seeds 0 to 39.

**3. A Hebrew or Arabic name scrambles the chance beside it.**

- Input: `four_lines()`. Rename Dido "ليلى", look at Clara's jar, and pick "2032: heat, fish and salt".
- Right: her name and then "0–50%", as it reads for Dido. A name is to be shown just as typed, and
  README.md gives a chance from its lowest to its highest.
- Seen, from left to right: "50–0", her name, and then "%". With "שרה" it's "50%–0" and then her name.
  If both parents have such names, "Daughter of" and the book's From column put the father on the
  left, where other lines have the mother. The page's text is in order, so it only shows on screen.

### Gaps for the owner to decide

- **Full storage loses play.** With the browser's storage filled, a rename and nine days went on behind
  "Your changes couldn't be saved on this device", and a reload lost them. README.md says so. A game
  gets there by itself (50 eras made a 4.3 MB save), and then nothing in the page frees room, short of
  a new fountain. Should it drop old eggs, or offer the save as a file?
- **Two lines may share a name.** With Berta and Dido both "Twin", Clara's list of fathers has "Cross
  with Twin" twice, one worth 0% and the other 100%. The advice and the question before emptying a jar
  have only that name to go by. Should Rename warn of it, or refuse?
- **A name can be invisible.** A lone U+200B, U+200D or U+3164 is accepted. She can be renamed again.
- **Release can end a fed line,** though the page says that one flea stays "to keep the line going".
  She can die of age before she clones. That happened in 1 of 1,972 releases from a 72-day-old jar.
  Should she be spared?

### What else was tried, and held

- 360 eras on 40 seeds, by players who mix the advice with random moves. Nothing panicked, no advised
  move was refused or went round in circles, the book held each jar's true copies and lost no line,
  and each era's save read back the same.
- Names of 16 and 17 joined emoji, flags, combining accents, Devanagari, wide spaces, tabs, newlines,
  quotes, `__proto__`, half a surrogate pair and another line's name.
- Double clicks on cores, hatching, the cards and the dialogs' buttons, at five widths from 390 to
  1920. None spent a second core, and a second click that landed on another Hatch did nothing.
- Cancelling a change of father by keyboard, and renaming while another window runs.
- A save that was cut short, which is reported and set aside, and one from before the stud book.
- A 50-era save. Fast keeps its pace, and the book scrolls through all 835 lines and renames the
  oldest, at 1366 and 320 wide.

Not tried: another browser, a real phone, a screen reader, or killing the browser.
