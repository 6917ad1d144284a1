# Sleepers in the Fountain

A game in a web page. An old fountain runs again, and the water fleas that hatch from the top of its
mud have only known easy times. Summers of heat, fish and salt are coming. Their ancestors, asleep
in the deeper layers, have met each of those before.

    stet run --watch    # serves it at http://127.0.0.1:8080
    stet test           # the page's tests need Chromium
    stet prove

It's written in Stet, whose pages are experimental. It has only been tried in Chromium.

## How to play

1. **Let the water in.** A day takes a second and a year 60 days. You can pause and still work.
2. **Click the mud** to take a core, and **hatch** one of its eggs in a jar. Each layer's relics hint
   at what its fleas can bear.
3. **Test** the line once it has cloned itself, since sisters differ. Then **release** it.
4. **Cross** lines to combine what they can bear. A crowded or hungry jar lays resting eggs, and you
   choose their father.

A summer earns a star if 40 fleas are alive through its last week, and a second if 40 are the
descendants or their children. After six summers you can return in a later era, when the eggs that
you left are the ancestors. The note above the jars suggests a next step, and "How to play" has more.

## The rules that it keeps

These are proved of the code in site/src/rules, for every call that returns.

- **A buried egg hatches only once, and keeps its genes.** No move in a game changes an egg's genes
  or its place, or undoes its hatching. An egg that you hatch gives its jar just those genes. As many
  fleas wake in spring as eggs are spent, and each has the genes of one of those eggs.
- **Newer mud lies above older mud.** The layers' years always rise toward the surface, no move
  changes a layer that has settled, and no egg is buried under the top one.
- **A female goes by her own water.** While her jar or the fountain is at least 80% full, or has
  under 25% food, nobody is born in it. Otherwise no resting egg is laid in it.
- **Clones are exact.** A day adds no new genes to a water, and all of a jar's fleas have the same
  ones. Crossing two sets of genes takes one copy of each gene from each.
- **No line is released before it has had a test,** and the fountain gains as many fleas as the jar
  loses.

These are only tested.

- That females really do clone in good water and lay in bad, and that the right male is the father.
- Who dies of what, the counts, the stars and the advice. Scripted players check the balance on a few
  seeds: doing nothing loses every hard summer, an ancestor saves any single threat, and breeding can
  win all twelve stars.
- Saving, and all that the page shows. Page tests read back its figures, and some pixels of the mud,
  the water and the chart. The drawings of fleas, jars and weather were checked by eye.

## Choices that the brief left open

- Every egg is alive, however old, and genes never mutate. Males aren't counted or drawn.
- You get two cores a year. Their eggs keep for ever, even into the next era.
- Most resting eggs in the fountain float away, and the rest sink into that year's layer. Spring wakes
  some from the two layers just below, but never an ancestor from the old mud.
- Winter kills every flea in the fountain and takes no time. A jar holds three resting eggs, and one
  that's left unfed dies out from old age.
- The game is saved in the browser after each move, and reopens paused. Days don't pass in a hidden
  tab. Tabs share one fountain, but a browser has no lock on its storage, so of two moves made in
  different tabs within a few milliseconds, one may be lost.

## The code

| In site/src | |
|-|-|
| rules/ | The game, as plain values with their claims. Start with mud.stet, water.stet and game.stet. |
| art/ | The canvas drawings, which read the game and never change it. |
| views/ | The controls around the drawings. |
| session.stet | The saved game and its clock. Every move goes through `play`. |

It uses Stet's look, icons, tabs, dialogs, toasts and tooltips. It leaves out extra/data_table, since
the list of layers is a picture of a core and must never be sorted, and widgets/shortcuts, since
every move is an ordinary control that the keyboard already reaches.
