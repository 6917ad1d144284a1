# Sleepers in the Fountain

This is a game in a web page. An old fountain runs again, and the water fleas that hatch from the
top of its mud have only known easy times. Summers of heat, fish and salt are coming. Their
ancestors, asleep as eggs in the deeper layers, have met each of those before. You dig them up, rear
them in jars, and recruit them to help.

It's written in Stet, whose pages are experimental. To start it, run the first of these commands,
and open http://127.0.0.1:8080.

    stet run --watch    # This serves the page.
    stet test           # This runs the tests, which need Chromium.
    stet prove          # This proves the claims.

## How to play

You have six summers, which make an **era**. The first is calm, and the other five are **hard**:
they bring one or more **threats**, which are heat, fish and salt. A day takes a second, and a year
has 60 days, of which 21 to 44 are summer. You can pause and still work. The game uses these words:

- A **core** is a column of mud, which brings up the eggs in it. Each layer has a **clue** to its
  past, and each year that you play adds one of **your own layers** on top.
- A **line** is the flea that hatches from one egg in a jar, together with the clones that she makes
  of herself. Each line has a name, and you have five jars.
- A **test** uses up three fleas, and gives their line's **score** against one threat, from 0 to 9.
  She has two **copies** of the gene for each threat, and her score is the stronger.
- A flea can **bear** a summer if her scores are at most one point short of its threats, all added
  together. A hard summer's threats stand at 7.
- To **release** a line is to pour all but one of her fleas into the fountain.
- A flea has a **brood** every few days. If she's crowded or hungry it isn't clones but a **resting
  egg**, which has a father. To **cross** two lines is to bring one's males to the other's jar.
- **Descendants** come from the layer that was on top when the era began, and **ancestors** from
  deeper down. A cross between them gives **children of both**. Any flea but an ancestor is an
  **heir**.

A summer earns one star if 40 fleas are alive all through its last week, and a second if 40 are
heirs. After the sixth you can return in a later era, when the eggs that you left are the ancestors.
The note with the feather is the **advice**, which suggests a next step. The **Stud book** has an
entry for each line, which says what she can pass on. **How to play** has more.

### Your first hard summer

Begin on a new fountain. If you've played before, press **How to play**, **Start a new fountain**
and **Start over**.

1. Look at the years under the fountain. By luck, 2028 brings heat, fish or salt. These steps are
   for heat, whose layer is 1540. For fish use 1660, and for salt use 1755.
2. Click the mud in two places. **Your cores** now shows the eggs from each layer, and how many
   there are is luck.
3. In that list, press **Hatch** beside 1540, and then **Hatch** beside 1950. The first jar has
   Agnes, an ancestor, and the second has Berta, a descendant.
4. Press **Let the water in**, and press **Pause** on day 10. Click Agnes's jar, and press **Test 3
   fleas** beside Heat. By luck she scores from 5 to 9, and 6 is enough.
5. Change **Her own males** to **Cross with Berta**. Press **Play**, and press **Pause** on day 30.
   Agnes's jar is crowded by now, and has resting eggs.
6. Press **Hatch 1 of 3**. The third jar has Clara, a child of both.
7. Press **Fast**, and wait for winter. Its card says "The descendants came through", since 2027 was
   calm. Press **Test 3 fleas** beside Clara's Heat, which shows her mother's score.
8. Press **Begin spring**, and then **Release**, whose number of fleas is luck too. Don't put that
   off, since her line needs time to multiply.
9. Press **Fast**. The descendants die in the heat while Clara's line fills the fountain. Winter's
   card says "The descendants came through" again, and 2028 has two stars.

Bad luck can stop you in two places. About once in 120 fountains, neither core has an egg from the
layer that you need. About once in five, Agnes scores only 5, and can't bear the summer. Start a new
fountain, or go on by the advice.

## What is proved, and what is only tested

"Proved" means that the compiler has shown it for every game and every move, unless the game
crashes. Starting a new fountain isn't such a move, since it replaces the whole game.

### The three rules of SPEC.md

1. **Each buried egg can hatch only once, and keeps the genes that it was laid with.** It's proved
   that no move changes an egg's genes or its place, or undoes its hatching. An egg that you hatch,
   from a core or from a jar, is spent, and gives a free jar one flea with just those genes. Each
   egg that spring spends gives one such flea too. The eggs that a day buries, or leaves in a jar,
   were laid in that water that day, and none is kept twice. Each has one copy of each gene from a
   female there, and one from the father that you chose, or else from one in the same water. Which
   copy it gets, and that eggs do sink and wake at all, are only tested.
2. **Newer mud always lies above older mud.** It's proved that the layers' years rise toward the
   surface, that no move changes a layer that has settled, and that no egg is buried under the top
   one.
3. **A female switches to resting eggs by the crowding and food in her own water,** as it was when
   the day began. It's proved that if her jar or the fountain was at least 80% full, or had under
   25% food, nobody is born in it, and each female whose brood is due lays a resting egg. Otherwise
   no resting egg is laid in it, and each brood that's due gives a birth while there's room. A jar
   is hungry only while it's unfed. When a brood falls due, how large it is, and the seasons' food
   are only tested.

### The rest of the program

Each of these is proved, apart from what it says is only tested.

- **A move that's added to `Game` later** can't make a flea, an egg or a test result.
- **Spring wakes only eggs** that lie at most two layers down, with only your own layers over them.
- **A flea can bear a summer** just when the rule above says so.
- **Clones are exact,** and all of a jar's fleas have the same genes. So a score is true of them
  all.
- **No line is released before she has had a test.** The fountain gains as many fleas as the jar
  loses, with the same genes and ages. A tested line is refused only if the fountain isn't running,
  or the jar has no flea to spare.
- **A line keeps her jar** until you empty it or begin a later era. Until then, its eggs go only by
  hatching or a change of father, and its fleas only as days pass, or by a test or a release.
- **A flea under 14 days old lives through the day,** if she's in a jar or no threat is above her
  score, but winter leaves none in the fountain. The day's threats, and who else dies, are only
  tested.
- **A summer's stars** go by all seven days of its last week, and each flea is counted once. Who
  counts as a descendant, and the era's total, are only tested.
- **One of your own layers is weak** if fewer than a quarter of the eggs that were ever buried in it
  can bear its summer. Only a day can change that, while it's the top layer. No other layer is weak,
  and nor is a calm year's. A clue ends with "Few of its eggs can bear that." just when its layer is
  weak. The clues' other words are only tested.
- **The stud book never lies, so long as its entries are true.** A line's real gene copies lie
  within its ranges, and so does a cross's real chance before it's rounded. The book never peeks at
  untested genes. An entry is kept when her jar is emptied or the era ends, and no move then changes
  it. It's only tested that the entries are true, that those of lines in jars reach the page and the
  next era unchanged, and that the ranges are no wider than they need be.
- **A rename changes her shown name and nothing else,** not even the game's luck. It's accepted just
  when she has an entry in the book and the name has 1 to 16 characters, once the spaces at its ends
  are dropped. No other move changes a shown name or looks one up. It's only tested that the same
  moves give the same game whatever the lines are called, and that the advice differs only in its
  names.
- **The advice looks for an ancestor's egg** only in layers that knew the threats and aren't weak.
  It finds one in your cores if there is one, and gives up only if none is buried either. It rates a
  line from a weak layer no higher than her known scores.
- **The jar that the advice picks to empty** never has the only living line that's known to bear a
  summer to come. That it picks one at all, and is given the right summers and scores, is only
  tested.
- **The advice takes a summer as provided for** only if 12 fleas in the fountain can bear it, or 40
  from its first day. Ancestors don't count while a living heir's line is known to bear it, and in
  spring it then picks an heir's line to release. It finds a summer lost just when its last week has
  had a day with under 40 fleas, and never finds that one provided for. It's only tested that it
  knows which lines are heirs.
- **In an era's last year the advice never waits for cores.** That it finds a step when there is one
  is only tested.
- **The page asks before it throws anything away.** It empties a jar, leaves an era or starts a new
  fountain only after a yes, and only on the fountain that comes with that yes. The same goes for a
  change of father that would rinse out eggs, or send away males whose own line has gone. A yes to
  leaving an era acts only on that era. It's only tested that this fountain is the one that was
  showing when the question opened, that the yes acts on the right line, and that Rename keeps to
  its fountain.
- **Only a move or starting over writes the save,** and no move takes the mud back to an earlier
  state. This and the rule above rest on Stet's experimental model of pages.

Everything else is only tested.

- **The advice's choice of a summer and a step, and its words,** are checked by scripted players who
  read nothing else. One who follows it daily saves the last summer on all of seeds 0 to 39, with at
  least 470 of their 480 stars. Others meddle, or come and go, and the advice that they get is
  checked against the rules below.
- **The balance** is checked on a few seeds. Doing nothing loses every hard summer, an ancestor
  saves any single threat, and breeding can win all twelve stars. Digests check that a seed and its
  moves go on giving the same save.
- **The page** is checked by comparing its save with a plain `Game` that made the same moves, and by
  reading back its figures and some of its pixels. One test plays the example above. The drawings of
  fleas, jars and weather, and the order of a right-to-left name in a sentence, were checked by eye.

## The other rules

### The fountain and the jars

- Every egg is alive, however old, and genes never mutate. Males aren't counted or drawn.
- You get two cores a year, and any that you take while the fountain is dry are the first year's.
  Their eggs keep for ever, even into the next era. A weak layer's eggs can still be cored and
  hatched, and a layer with no eggs isn't weak.
- Most resting eggs in the fountain float away, and the rest sink into that year's layer. Winter
  takes no time.
- A jar holds three resting eggs, and new males rinse them out. An unfed line dies out from old age.
- The eggs of the old layers, and of the quiet layer that settles between eras, are made up and not
  laid. So a later era's descendants are soft again, whatever you bred.

### The stud book

- It lists the lines in jars in shelf order, and then every other line that has hatched, newest
  first. Choosing one draws her family tree, back to her grandparents. Only a new fountain clears
  it.
- It gives her stronger copy and then her weaker, each as a range, as in "8 and 0–1". An egg from an
  old or a quiet layer has two equal copies. One from your own layers, or a parent with no entry,
  could have any pair. Knowledge passes only down the family.
- A score that the book has worked out looks different, and doesn't count as a test.
- A jar shows the chance that each father's egg can bear the hard summer that you pick, with every
  copy at its lowest and again at its highest. It's in whole percents, with halves rounded up. At
  first it's for the hard summer that's under way or next, or else the last. Your pick holds for
  every jar, until a reload or another era.
- A save from before there was a book starts it with the lines in its jars. Their departed parents
  have no entries, and so can't be renamed.

### Names

- **Rename** is on a line's jar, and by the chosen line in the book. It starts with her present
  name, Enter confirms and Escape cancels. A name that's refused gets its reason. An accented letter
  or an emoji counts as one character.
- A name is shown just as it was typed, even at the start of a sentence. Only the shelf and the
  trees may cut a long one short. It outlasts reloads and eras, but not a new fountain.
- A Hebrew or Arabic name moves nothing around it, since it's put between two invisible marks.

### The advice

- It gives one step, with names, and a cross comes with its chance. Once the coming summer is
  provided for, it works toward later ones, and still says when to release. The calm summer needs no
  fleas in spring.
- It breeds for both stars, and hopes for an untested score only where the line's layer or a parent
  gives reason to. A cross that's one step toward a harder summer has its chance for just the
  threats that it can cover.
- It asks for no test whose score the book knows, unless release needs one. It asks for that in the
  summer's own year, and for a score that the book doesn't know, if there is one.
- If a step needs a jar and none is free, it names one to empty.
- A summer that has begun and is short of 40 comes before any later year. The advice asks for each
  line that's known to bear it and has fleas to spare. With under 40 fleas of any kind that can bear
  it, it may name an ancestor who is ready sooner than the heirs, and says that she's worth one
  star.
- With no line to ask for and no heir to wait for, it looks ahead if 12 fleas can bear the summer,
  or if it's the calm one, but doesn't call the fountain ready.
- Once a summer is lost, it goes on to the next, or says that the last one is lost. In the last year
  it says so if there's no step left.

### The page

- The game is saved in the browser after each move, and reopens paused. A save is checked each time
  that it's read. If it's damaged, the page says so, and the next move sets it aside.
- No days pass in a hidden tab, or behind a dialog.
- Windows share one fountain, and a click or a key in one pauses the others. A window that's only
  watching says "Paused" while another runs.
- An answer to any question is refused, with the reason, if another window has replaced the fountain
  meanwhile. So is a yes to leaving an era that has already been left.
- Where the jars are beside the fountain, hatching an egg scrolls the page to its top, to show her
  jar. In one column it stays where it is.

## Limits

- The advice goes by today's counts, and is no forecast. A summer that's provided for can still be
  lost, and a step may come too late. It goes by layers, so an egg that it passes over may bear the
  summer.
- In spring the advice asks for a tested line's release at once, however few her fleas.
- A fed line can die out from old age, though that's rare. It happened once in about 2,000 releases
  from an old jar, when the one flea who stayed died before she cloned.
- Two lines may share a name. The game tells them apart, but the page and the advice call them the
  same. A name can also be invisible, such as a lone zero-width space. Either is mended by renaming
  her.
- The shelf cuts a long right-to-left name at its start, and not at its end.
- The layers get thinner with each era, and by the seventh the mud shows no years. The advice still
  names layers by year, and the list of cores leaves out one of your own until it has given an egg.
- On a touch screen 320 wide, the page is 331 wide, and the end of the Fast button is off the
  screen. Widths from 344 fit. On a tablet, the advice overlaps the foot of the header's buttons by
  a few pixels once the page has scrolled.
- A slow second tap on **Begin spring** can take a core, once the mud has risen under that button.
- The save grows by 43 to 85 KB an era, and would fill the browser's storage after 60 to 110 eras.
  When that's full, the page warns and plays on, so a reload or a second window has the older game.
  Nothing in the page frees room, short of starting a new fountain.
- The proofs don't cover that storage, and a save can be edited by hand. A browser that's killed can
  lose its last minute of saves, and a hatchling then goes back into her egg with everything else.
  Some indexes and sums are checked as the game runs, and not proved.
- Pausing the other windows needs a few milliseconds, so a move that's made at the very instant of
  the first press can be lost. Fountains are told apart by their random seeds, which two would share
  once in a billion times.
- It has only been tried in Chromium, and never on a real phone or with a screen reader.

## The code

| In site/src | What it does |
|-|-|
| rules/ | It has the game as plain values, with their claims. Start with mud.stet, water.stet and game.stet. The stud book is in book.stet, and the player's names for lines are in names.stet. |
| rules/plan.stet | It chooses the advice, with outlook.stet for a summer's own year and breeding.stet for the next step. Then advice.stet puts that into words. |
| art/ | It draws on the canvases, and never changes the game. |
| views/ | It has the controls around the drawings. |
| app.stet | It lays out the page, and has the claims about the page as a whole. |
| session.stet | It keeps the saved game. Every move goes through `play`. |
| pace.stet | It runs the clock, and stops it. |
| dialogs.stet | It knows which dialogs are open, and asks the questions. |
| attention.stet | It keeps the chosen jar and summer, and scrolls the page. |

A file's tests are beside it, in a .tests file of the same name. The page tests share visits.tests.
In rules/, the shared moves are in moves.tests, the made-up games in families.tests and saves.tests,
and the scripted players in players.tests and follower.tests. Spec functions and the tests' models,
such as those in advice_checks.tests, are kept apart from the code that they check, so that one slip
can't change both.

The page uses Stet's look, icons, tabs, dialogs, toasts and tooltips, and extra/data_table for the
stud book. The list of layers isn't such a table, since it's a picture of a core and must never be
sorted. It leaves out extra/tree_view, which is an outline to fold and select from, where a family
tree is a chart of at most seven boxes. It leaves out widgets/shortcuts too, since every move is an
ordinary control that the keyboard already reaches.
