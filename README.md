# Sleepers in the Fountain

A game in a web page. An old fountain runs again, and the water fleas that hatch from the top of its
mud have only known easy times. Summers of heat, fish and salt are coming. Their ancestors, asleep
in the deeper layers, have met each of those before.

    stet run --watch    # serves it at http://127.0.0.1:8080
    stet test           # the page's tests need Chromium
    stet prove

It's written in Stet, whose pages are experimental. It has only been tried in Chromium.

## How to play

1. **Let the water in.** A day takes a second and a year 60 days. You can pause and still work.
2. **Click the mud** to take a core, and **hatch** one of its eggs in a jar. Each layer's relics hint
   at what its fleas can bear. Your own layers hold whatever was laid that year, and the clue says so
   if few of those eggs can bear its summer.
3. **Test** the line once it has cloned itself, since sisters differ. Then **release** it.
4. **Cross** lines to combine what they can bear. A crowded or hungry jar lays resting eggs, and you
   choose their father. The jar shows each father's chances, and the **stud book** what each line can
   pass on.

A summer earns a star if 40 fleas are alive through its last week, and a second if 40 are the
descendants or their children. After six summers you can return in a later era, when the eggs that
you left are the ancestors. The note above the jars suggests a next step, and "How to play" has more.

## The stud book

The book lists every line that has hatched: those in jars in shelf order, and then the rest, newest
first. Choosing one draws her family tree, back to her grandparents. The days stop while it's open.
Entries outlast emptied jars, eras and reloads, and only a new fountain clears them. A save from
before there was a book starts it with the lines in its jars.

- **Gene copies** read as her stronger and then her weaker, each from the lowest to the highest that
  it could be, as in "8 and 0–1". An egg from an old or a quiet layer has two equal copies. One from
  your own layers, or a parent with no entry, could have any pair. A bred line has one from each
  parent, and a test's score is her stronger. Knowledge passes only down the family.
- **A score that's worked out** isn't a test. It looks different, and release still needs a real one.
- **The chance of a cross** is that of an egg being at most one point short of a summer, with every
  copy at its lowest and again at its highest. It's in whole percents, with halves rounded up. A jar
  shows it for each father, for whichever hard summer you pick: at first the next, or else the last.

## The advice

It gives one step, with names, and a cross comes with its chance. Once the coming summer is provided
for, it works toward later ones, and still says when to release. It asks for no test whose score the
book knows, unless release needs one. If a step needs a jar and none is free, it names one to empty,
which is never the only living line that's known to bear a summer to come.

In a summer's own year it goes by these rules. They're simple rules about today's counts, and no
forecast. So a summer that's provided for can still be lost, and a step may come too late to help.

- **A summer is provided for** while 12 fleas in the fountain can bear it, and from its first day,
  which is day 21, only while 40 can. The calm summer needs none in spring.
- **Ancestors don't count** toward that while a living line that's worth two stars is known to bear it.
  The advice waits for her through spring. In summer, with under 40 suited fleas of any kind, it may
  name an ancestor who is ready sooner, and says that she's worth one star.
- **A summer that has begun and is short of 40** comes before any later year. The advice asks for each
  line that's known to bear it and has fleas to spare. With none to ask for or wait for, it may look
  ahead, but doesn't call the fountain ready.
- **A summer is lost** once its last week has had a day with under 40 fleas. The advice goes on to the
  next, or says that the last one is lost.
- **In an era's last year** no more cores will come. It gives a step that can still be taken, or says
  that there's none.

## Renaming a line

"Rename" is by the name on a line's jar, and by the chosen line in the stud book. Any line with an
entry can be renamed, at any time and at no cost. It starts with her present name, Enter confirms and
Escape cancels. The days stop meanwhile.

- **A name has 1 to 16 characters,** once the spaces at either end are dropped. Any other is refused,
  with the reason. They're counted as a reader would, so an accented letter or an emoji is one.
- **It's shown just as typed** wherever she's named, even at the start of a sentence. Only the shelf
  and the trees may cut a long one short. It outlasts reloads and eras, but not a new fountain.
- **A right-to-left name moves nothing around it.** The words and figures beside a Hebrew or Arabic
  name stand as they do for any other. Among other words, it's put between two invisible marks.
- **It changes nothing in play,** nor the book's order, nor the name of the next line to hatch.
- **Two lines may share a name.** The game still tells them apart, by the names that they hatched
  with, but the page and the advice call them both the same until one is renamed.

## The rules that it keeps

These are proved of every move in a game, unless it crashes. Starting a new fountain isn't such a move,
since it replaces the whole game. A move that's added to `Game` later can't make a flea, an egg or a
test result either.

- **A buried egg hatches only once, and keeps its genes.** No move changes an egg's genes or its
  place, or undoes its hatching. An egg that you hatch is spent, and gives a free jar one flea with
  just those genes. That goes for an egg that was laid in a jar, too. In spring, each egg that's spent
  gives one flea with its genes. Spring wakes only eggs that lie at most two layers down, with only
  your own layers over them.
- **An egg keeps the genes that it was laid with.** The eggs that a day buries, or leaves in a jar, are
  among those that were laid in that water that day, and none is kept twice. Each has one copy of
  each gene from a female in that water, and one from its father. He's from the line that you chose,
  or else from the same water.
- **Newer mud lies above older mud.** The layers' years always rise toward the surface, no move
  changes a layer that has settled, and no egg is buried under the top one.
- **A female goes by her own water,** as it was when the day began. If her jar or the fountain was at
  least 80% full, or had under 25% food, nobody is born in it, and each female whose brood is due lays
  a resting egg. Otherwise no resting egg is laid in it, and there's a birth for each brood that's due,
  while there's room. A jar is hungry only while it's unfed.
- **Clones are exact.** A clone has her own mother's genes, and all of a jar's fleas have the same ones.
  So a test's score is true of them all.
- **No line is released before it has had a test.** The fountain gains as many fleas as the jar loses,
  and each has that line's genes and keeps her age. A tested line is refused only if the fountain
  isn't running, or the jar has no flea to spare.
- **A line keeps her jar until you empty it or begin a later era.** Until then, its eggs go only by
  hatching or a change of father, and its fleas only as days pass, or by a test or a release. They can
  all die of age, though that's rare in a fed jar.
- **A flea under 14 days old lives through the day,** if she's in a jar or no threat is above her
  score. But winter leaves none in the fountain.
- **A summer's stars** go by the counts on all seven days of its last week, which count each flea once.
- **One of your own layers is weak if fewer than a quarter of its eggs can bear its summer,** which
  means being at most one point short, over all of the threats together. Every egg that has been buried
  in it counts, so no core, hatching or spring changes whether it's weak. Only a day can, while it's the
  top layer. A calm year's layer is never weak, and nor is an old or a quiet one.

These are proved of the stud book.

- **It never lies, so long as its entries are true.** A line's real gene copies lie within the ranges
  that it gives. So does a cross's real chance, counted over its 64 possible eggs, before it's rounded
  to the nearest percent. That the ranges are no wider than they need be is only tested.
- **It never peeks.** It's worked out from entries alone. An entry has just her name at hatching, her
  source and tested scores, and the kind of layer that she came from, whatever her untested genes are.
- **It loses nothing.** Emptying a jar keeps her entry as it stood, beginning an era keeps an entry for
  each line in a jar, and no move changes or removes one that has been kept.

It's only tested that a game's entries are true of its lines, and that the entries of lines in jars
reach the page, and the next era, unchanged.

These are proved of renaming.

- **A rename changes her shown name and nothing else in the game,** not even its luck or its count of
  lines. It's accepted just when she has an entry and the trimmed name has 1 to 16 characters, as
  Stet's unicode library trims and counts them. One that's refused, or gives her present name, changes
  nothing at all.
- **No other move changes a shown name, or looks one up.** Only the advice and the page do, to show it.

These are proved of the clues, and of some steps of the advice.

- A clue ends with "Few of its eggs can bear that." just when its layer is weak.
- When the advice looks for an ancestor's egg, it takes only layers that knew the threats and aren't
  weak. It finds such an egg in your cores if there is one, and gives up only if none is buried either.
  It goes by layers, so an egg that it passes over may still bear the summer.
- It rates a line from a weak layer no higher than the scores that she's known to have.
- The jar that it picks to empty never has the only living line that's known to bear a summer to come.
  That it picks one at all, and is given the right summers and scores, is only tested.
- It finds a summer provided for only with the 12 or 40 fleas above, without ancestors when they don't
  count, and never once it's lost. It finds one lost just when its last week has had a day under 40.
- In spring, the line that it picks to release is worth two stars, if any such line is known to bear
  the summer.
- In an era's last year, no step that it plans waits for cores, and it never comes to the words "next
  spring's cores". That it finds a step when there is one is only tested.

Apart from those words, it's only tested that the advice says what these find, and that it knows
which lines are worth two stars.

These are proved of the page itself, by Stet's experimental model of pages.

- A jar is emptied, a later era begun, or a new fountain started, only after a yes in a dialog. So is a
  change of father that would rinse out eggs, or send away males whose own line has gone. What the
  dialog says, and which line the yes acts on, are only tested.
- Such a yes acts only on the fountain that comes with it, and a yes to leaving an era only on that
  era. It's only tested that this is the one that was showing when the question opened, that Rename
  keeps to its fountain in the same way, and that a refusal gives its reason.
- Only a move or starting over writes the save, and no move takes the mud back to an earlier state.

Where the proofs stop:

- They trust the game on when a brood is due, what the day's threats are and who is a descendant. They
  say nothing of the odds, so they'd hold if no egg ever sank or woke.
- The eggs of the old layers, and of the quiet years between eras, are made up and not laid.
- They don't cover the browser's storage. When the browser fails, the game goes back to its last save,
  and a hatchling goes back into her egg along with everything else. A browser that's killed can lose
  its last minute of saves. If its storage is full, the page warns that it couldn't save and plays on,
  so a reload or a second tab has the older game. The save grows by 43 to 85 KB an era, as the
  fountain does badly or well, so it would fill the storage by itself after 60 to 110 eras. The stud
  book is about 1 KB of each. A save can also be edited by hand.
- A save is checked each time that it's read. If its layers are out of order or a jar's fleas differ,
  the page says that it can't be read, and the next move sets it aside. Some indexes and sums are
  checked as the game runs, and not proved.

These are only tested.

- How soon a brood falls due and how large it is, how genes are dealt, and that eggs do sink and wake.
- Who dies of a threat or of age, the seasons and their food, the two cores a year, the lines' names,
  who counts as a descendant, the era's total of stars, and the counts of buried eggs.
- The rest of the advice and of the clues' words. That includes which summer and which step the advice
  picks, and that it does count on a tested line, or on one from a layer that suits. A scripted player
  reads just its words, and each is checked for a needless test or a jar that shouldn't be emptied.
  She saves the first era's last summer on all of seeds 0 to 39, with at least 470 of their 480 stars,
  and no summer's total is lower than before the advice could breed. Another player comes and goes,
  and each day's advice is checked against the rules for a summer's own year.
- That a right-to-left name is set apart on every screen. The chance beside one is measured in
  Chromium, and the order within a sentence was checked by eye.
- The book's order, its family trees, and which summer a jar's chances are for at first.
- That the same moves give the same game whatever the lines are called, that the advice differs only
  in its names, and that a cancelled rename makes no move.
- How the points that a flea is short add up over several threats.
- That a seed and its moves go on giving the same eggs, fleas, stars and save.
- The balance, by scripted players on a few seeds: doing nothing loses every hard summer, an ancestor
  saves any single threat, and breeding can win all twelve stars.
- That each control makes the move that it names, on the right line, and that the clock only passes
  days. Page tests compare the save with a plain `Game` that made the same moves.
- That the days stop for a dialog, a hidden tab or a touch in another window.
- Saving, and all that the page shows. Page tests read back its figures, and some pixels of the mud,
  the water and the chart. The drawings of fleas, jars and weather were checked by eye.

## Limits

Full storage and shared names are above.

- In spring the advice asks for a tested line's release at once, however few her fleas.
- The shelf cuts a long right-to-left name at its start, and not at its end.
- It hasn't been tried on a real phone, with a screen reader, or in a browser that's killed.
- Nothing in the page frees room in a full storage, short of starting a new fountain.
- A name can be invisible, such as a lone zero-width space. She can be renamed again.
- A release can end a fed line, since the one flea who stays may die of age before she clones. That
  happened once in about 2,000 releases from an old jar.
- On a touch screen 320 wide, the page is 331 wide, and the end of the Fast button is off the screen.
  Widths from 344 fit. On a tablet, the advice overlaps the foot of the header's buttons by a few
  pixels once the page has scrolled.
- A slow second tap on "Begin spring" can take a core, once the mud has risen under that button.
- The layers get thinner with each era, and by the seventh the mud shows no years. The advice still
  names layers by year, and the list of cores leaves out one of your own until it has given an egg.

## Choices that the brief left open

- Every egg is alive, however old, and genes never mutate. Males aren't counted or drawn.
- You get two cores a year, and any that you take while the fountain is dry are the first year's. Their
  eggs keep for ever, even into the next era. Jars don't.
- Most resting eggs in the fountain float away, and the rest sink into that year's layer. Spring wakes
  some from the two layers just below, but never an ancestor from the old mud.
- A later era's descendants are made up afresh, and not bred from your eggs, since the quiet years are
  meant to leave them soft.
- A weak layer's eggs can still be cored and hatched. A layer with no eggs isn't weak.
- The advice breeds for both stars. It hopes for an untested score only where the line's layer or a
  parent gives reason to. A cross that's one step toward a harder summer comes with its chance for
  just the threats that it can cover. When release needs a test, it asks in that summer's own year,
  and for a score that the book doesn't know, if there is one.
- A summer that's under way counts as the next, and as still to come. The summer that you pick for the
  chances holds for every jar, until a reload or another era.
- Winter kills every flea in the fountain and takes no time. A jar holds three resting eggs, and one
  that's left unfed dies out from old age. New males rinse out a jar's eggs.
- A parent who left before there was a book has no entry, and so can't be renamed.
- Where the jars are beside the fountain, hatching an egg scrolls the page back to its top, to show
  her jar. In one column it stays where it is.
- The game is saved in the browser after each move, and reopens paused. Days don't pass in a hidden
  tab, or behind a dialog.
- Tabs share one fountain. A browser has no lock on its storage, so a click or a key in one pauses the
  others, whose days could otherwise overwrite the move. That needs a few milliseconds' notice, so a
  move that's made at the very instant of the first press can still be lost. A window that's only
  watching says "Paused" while another runs.
- An answer to any question, Rename included, is refused with the reason if another window has
  replaced the fountain meanwhile. So is a yes to leaving an era that has already been left. Fountains
  are told apart by their random seeds, which two would share once in a billion times.

## The code

| In site/src | |
|-|-|
| rules/ | The game, as plain values with their claims. Start with mud.stet, water.stet and game.stet. The stud book is in book.stet, the player's names for lines in names.stet, and the advice in advice.stet, outlook.stet and breeding.stet. |
| art/ | The canvas drawings, which read the game and never change it. |
| views/ | The controls around the drawings. |
| session.stet | The saved game and its clock. Every move goes through `play`. |

It uses Stet's look, icons, tabs, dialogs, toasts and tooltips, and extra/data_table for the stud book.
The list of layers isn't such a table, since it's a picture of a core and must never be sorted. It
leaves out extra/tree_view, which is an outline to fold and select from, where a family tree is a
chart of at most seven boxes. It leaves out widgets/shortcuts too, since every move is an ordinary
control that the keyboard already reaches.
