# The Endless Almond Orchard

Stand in a perfectly planted orchard and turn slowly. Sunlit avenues open wherever the trees line up,
and each is named by a fraction: 2/5 goes two rows across for every five along.

- **Turn** by dragging or with ← and →. **Zoom** with the wheel, a pinch, or + and −, and narrower
  avenues open between the wide ones.
- **Click or tap** in the scene to face an avenue. Each one turns you, so a double click can turn you twice.
- **Stop at an avenue,** and it flowers on your chart, which is the Stern–Brocot tree. Pick a bud to
  turn to one that you haven't found.
- **Look behind** an avenue's first tree, to see the line of trees that it hides.
- **Walk** by the map or its arrow buttons, with W, A, S and D, or with ↑ and ↓. Each **challenge** asks
  for a spot from which all the pink trees are visible. Hints sieve the map, by 2, 3, 5, 7 and then 11.
  At an answer, you're turned past each pink tree. On the map, a pink ring marks a tree that hides a pink one.
- **Plant your own** challenge, and send it to a friend as a link. Or ask for **one more tree** in a
  challenge that's over.
- **Zoom along the golden ratio,** root two or pi, and watch their near misses slide by. The page says
  how close the last one is.

It's written in Stet, whose pages are experimental. It has only been tried in Chromium.

    stet run --watch    # serves it on port 8080
    stet prove          # proves the claims
    stet test           # runs the tests, which need Node 22.15 and Chromium
    stet test --scripts # also resets the graphics under the built page
    stet release        # writes the site to site/dist

When they're run as root, the scripts in test/ start Chromium without its sandbox.

## The map

A challenge's *map* is the 13 rows by 13 that it begins with, and an *answer* is a spot from which all
its pink trees are visible. The four arrow buttons each take one step, even past the map's edge, and the
map then follows you.

If an open challenge has no answer on its map, the words above it say that the answers lie beyond it,
with or without a hint or a new tree's letter. They tell you to step past its edge, until the part that
you see has an answer. If its map has answers and you've left them all behind, they tell you to head back.

The map keeps its place on the screen when the words around it change. Those above it always get the room
that the longest would take, and the panel under it doesn't get shorter while it's open.

A double click or tap walks you to the spot under its first press, though the map may have followed you
since. A press is part of one if it's within 16 pixels of the last, and comes within half a second or is
counted as one by the browser. While you plant, each press counts.

These must always hold:

- A pick acts on the spot that you saw under your finger or pointer.
- The page never tells you to look for an answer on a map that has none.

## A challenge of your own

The map for planting runs from 6 west to 6 east and 2 south to 10 north of the start, which is where
you stand. Up to 12 of its spots can be pink, but never the start. They're lettered west to east, then
south to north. After each change you get the first of these verdicts that applies, and only 4 and 5
can be set:

1. There are fewer than three trees.
2. The start already sees them all.
3. No spot anywhere sees them all, by a factor of 2, or else of 3. The four or nine trees to blame are marked.
4. The map has so many answers.
5. The map has none, and the nearest is so many steps from the start.
6. None was found within 100 steps.

"Show me" walks to the answer nearest the start, on the map if there is one. Ties go to the
southernmost, then the westernmost. "Back to challenge N" drops your challenge, and returns you to where
you left that one. A link ends in each tree's east and north from the start, as in `?trees=0,2,0,3,1,2`,
and sets that pattern from wherever its visitor stands. One that can't be set says why, and changes nothing.

These must always hold:

- No challenge, whether planted, linked or reloaded, is set until a spot that solves it has been found.
- The page says that no spot anywhere will do only when that's true.
- Planting, playing or opening a link never changes your numbered challenge or your count solved.

## One more tree

It's offered while you stand on an answer to a challenge that's solved or shown, numbered or your own.
It isn't once there are 12 trees, or if the start is within 100 rows of the orchard's edge.

It turns pink one tree that's hidden from you, on the map for planting and not on the start. The tree
also has to leave a challenge that you could have set, with verdict 4 or 5. Of the trees that will do, it
takes the fewest steps from you, then the southernmost, then the westernmost. If none will do, the page
says so and changes nothing.

The result is a challenge of your own, in place of any that you had. It has the same start, is open, has
no hints, and is lettered afresh. You stay on your spot and are turned toward the new tree, and the page
says its letter.

These must always hold, as well as the three above:

- Every tree that was pink stays pink, in the same place, and exactly one is added.
- The new tree is hidden from the spot where you asked for it.
- What you had already solved stays solved, and is counted once.

## The rules, and what's proved

The proofs are about the rules, and not about what's drawn or saved. That the page gives a rule the
right spot and trees, shows its answer, and saves it, is only tested.

**From a planting spot, a tree is visible exactly when its row and column offsets share no factor
above one.** That's proved, and so is that it agrees with geometry: no tree stands in front of a visible
one, and a visible one stands in front of each hidden one. It's proved that the list says "Visible" just
when a tree is, and gives a hidden tree's greatest shared factor.

**Avenues are named in lowest terms.** That's proved, and so is that putting a direction in lowest terms
doesn't change it, and that one line of trees never has two names.

**Each avenue has just one place on the chart.** It's proved that each fork adds up its two neighbors'
tops and bottoms, that exactly one climb from the trunk leads to each avenue, and that this climb is
always found. 0/1 and 1/0 lie on the ground instead. It's also proved that an avenue that's saved twice
counts once. Which sheet of the chart shows an avenue, and where, is only tested.

**A challenge is set only after a spot that solves it has been found.** That's proved of every
challenge, whether numbered, planted, linked or reloaded. It's also proved that the start is never an
answer, and that any spot that sees every pink tree is one, and no other.

**A numbered challenge has three to eight different trees, and they and an answer are on its map.**
That's proved, and so is that it starts where you stand, unless you're within 12 rows of the orchard's
edge. That there's a challenge for every number isn't proved.

**Your own challenge has at most 12 different trees, all on its map and none on its start.** That's
proved, even if it comes from a link or a save. It's also proved that a pick changes only its own spot,
that it's refused just when it's the start, off the map or a thirteenth tree, and that the trees stay in
letter order. That a link or a save gives back the same trees is only tested.

**"No spot anywhere" is true whenever it's the verdict.** That's proved, and so is that the four or nine
trees to blame are yours, and spoil every spot by their factor. It's proved that each of the first three
verdicts is given just when it's the first to apply, with a factor of 2 before 3.

**Three or more trees can be set exactly when the start isn't an answer, and there's one within 100
steps.** That's proved. So is that "Show me" picks the nearest answer on the map, or the nearest anywhere
if the map has none, with ties going south and then west, and that verdict 5 gives its steps. The count
in verdict 4 is only tested.

**One more tree keeps every pink tree where it was, and adds exactly one, which is hidden from you.**
That's proved, and so is that the start stays the same and there's still an answer. It's proved to be
the nearest tree that will do, with ties going south and then west, and that you're refused only if none
will. The rule above for when it's offered is proved too, but waiting for you to arrive is only tested.

**The page knows whether a map has an answer,** both the challenge's own and the part that you see.
That's proved. That it then says the right words is only tested.

**Hints rule out just the spots that their factors spoil,** and so never an answer. That's proved, and
so is that all five leave only answers on the challenge's map. If you walk beyond it, a factor of 13 or
more can still spoil a light square.

**A numbered challenge that you solve counts once, and one that you were shown doesn't count.** That's
proved of each step by itself: stopping on a spot, being shown an answer, and moving on. That it holds
across reloads and tabs is only tested.

**Planting, playing your own, opening a link or adding a tree never changes your numbered challenge or
your count solved.** Only a part of this is proved: beginning to plant, setting your own and adding a
tree never call the function that saves a step of your progress. That function also checks, on every
call, that you aren't planting or playing your own. That nothing changes your progress in another way,
and that going back solves nothing, are only tested.

**"Start over" waits for a yes.** It's proved that it clears nothing until a dialog has been confirmed,
which rests on Stet's experimental model of a page. That it's the right dialog, and that nothing else
clears your chart or your progress, are only tested. Your own challenge has no such protection: going
back, opening a link or setting another erases it without asking.

## What's only tested

- **The scene.** At each doubling of the zoom and in eight directions, the trees to paint and the open
  avenues are compared with plain models, so none is missing and none is extra. So are the trees
  within 59 rows in the middle of a walk. In two views, the nearer trunks are read back from the
  canvas. Shapes and colors are only spot-checked.
- **A reset of the browser's graphics,** after which the scene and the map come back by themselves.
  The scripts in test/ wipe the canvases in several ways, and twice crash Chromium's GPU process.
  That GPU is drawn in software, and no real device has been tried.
- **The map and the hints.** Its trees are read back on every side, and all 169 squares after each of
  the hints 2, 3 and 5. In challenge 2, the light squares are counted after all five. The words above
  it are compared with a plain search as you wander off each side, in five challenges with few answers.
  Single, double and triple presses, by touch and by mouse, are compared with a plain model on each side.
- **Your own challenge.** The ticket's cases are played through the page. Generated plantings are
  compared with a plain model of the verdicts, and read back from their links. No planting is known that
  gets verdict 6 (the farthest answer found is 36 steps away), so that's tested with a shorter search.
  The words for a browser that won't copy a link aren't tested, since the test browser always will.
- **One more tree.** The ticket's cases are played through the page, and the tree that's added to
  generated challenges is compared with a plain model. No challenge is known where no tree will do, so
  the rule is tested with a shorter search, and the page's words for it were only checked by hand.
- **The turn past the pink trees,** what ends it, and what flowers.
- **The chart's sheets.** Each avenue that zooming can open is tried, and flowers once on its sheet,
  in the right place. Climbing reaches every flower of a generated chart.
- **The planner.** The first 300 challenges are all planned, and all differ. Numbers 8 to 13 have far
  fewer answers than the first.
- **That a saved challenge keeps its trees.** They're planned again from its number, so
  planner.tests pins 15 patterns. If one changes, so does a visitor's challenge in progress.
- **The three dives,** by the near misses that each one charts, and what it says of the last.
- All other words and signs, and turning, zooming and walking, including what counts as a stop.
- The layout, in windows from 320 pixels by 200. At 390 by 800, by touch and by mouse, the map, its key
  and each kind of words above it are on the first screen. The map stays put through all of those words
  in seven windows, and in four when the panel is scrolled to its end.
- Saving, a full storage, a damaged chart, and use from two tabs, including one that missed the
  other's saves.

## What's checked as it runs

What's saved is checked as it's read. An avenue that's damaged, isn't in lowest terms, or is too narrow
ever to have been found is left off the chart, and the others are kept. A chart that isn't a JSON list,
a spot outside the orchard, or more solved challenges than were set, is treated as if it hadn't been
saved. So is a damaged count of hints. Your own challenge is read as a link is, and judged again. If it
fails, you're back on the numbered one, where you left it.

## Choices that the brief left open

- "Along" is north or south, and "across" is east or west. An avenue shares its name, and its flower,
  with its mirror images. Due north is 0/1 and due east is 1/0.
- Every tree is in white blossom, so a challenge's trees are pink. They needn't fit in one view.
- You take the place of the tree on your spot, so standing on a pink tree's spot doesn't count as
  seeing it.
- Only trunks hide trees. From a spot, a hidden tree isn't painted at all, and a pink one shows
  through the crowns in front of it. Distant trees fade into haze until you zoom in.
- Zooming widens gaps faster than it thickens trunks, which no real lens does. It stops at ×16,384,
  which opens avenues whose trees are up to 768 rows apart. Walking stops a billion rows out.
- Challenges gain a tree up to the sixth, and are chosen more awkwardly up to the twelfth. Later ones
  are new puzzles, but no harder.
- A challenge is solved by stopping on an answer for a quarter of a second. One that you were shown
  isn't counted.
- The chart, the challenges, their hints and your spot are kept in the browser. Help has a button to
  start over.

The owner has settled these:

- The limits of ×16,384 and a billion rows are endless enough.
- Only a numbered challenge's number is saved, and not its trees. So the planner mustn't change.
- Saves needn't outlast a crash. A browser that's killed can lose its last minute of them.
- If another tab changes the challenge while you're on an answer, that spot doesn't count until you
  step off and back, or reload. So a forgotten tab can't solve a challenge for you.
- You stand still while you plant, and the keys that step move a cursor on the map. Trees that haven't
  been set aren't saved. Canceling goes back to the challenge that you were on, even one of your own.
- A challenge of your own starts at the gate if you're within 100 rows of the orchard's edge, so that
  every spot that's searched can be walked to. You're taken there once it's set.
- Going back never solves the numbered challenge. If you left it on your way to an answer, you have to
  step off that spot and back, or reload.
- A walk that's still under way when you cancel a planting counts when you arrive. If you arrived while
  planting, you have to step off and back, or reload. That goes for your own challenge too.
- A link's query is taken out of the address as soon as it's read, even if it can't be set.
- Going back or opening a link drops your own challenge without asking.
- A tree won't do for "One more tree" if it would leave no answer, since no challenge is set without
  one. The next nearest is tried. Nor will the tree whose place you've taken, which isn't hidden.
- You don't stand on an answer until you've arrived, so "One more tree" isn't offered on the way there.
- The new tree's letter is given above the map until you take a hint, finish the challenge or reload.
- "One more tree" doesn't prefer a tree that leaves an answer on the map.
- Hints stop at 11, even beyond the map.
- W, A, S and D go by the letter that's typed, and not by their place on the keyboard.
- The caption may cover a sign on a phone on its side, or in a long line of pink trees.

## The code

| In site/src | What's there |
|-|-|
| rules/ | The rules and their proofs, in whole numbers |
| motion/ | The camera, and how the visitor turns, leans and walks |
| paint/ | The scene and the map, on 2D canvases |
| state/ | The page's vars, and what it saves |
| views/ | The controls and panels, with their page tests |

The page uses Stet's look, icons, gestures, tabs, dialog, toasts, tooltips and shortcuts. It leaves
three parts that might have fitted:

- **extra/zoomable** is for a picture with edges. The orchard has none, and nor has the chart, which
  is climbed a sheet at a time so that its fractions stay readable.
- **extra/tree_view** draws indented rows, which would lose the chart's order from left to right.
- **extra/panes** would let the side panel be resized, but the chart and the map have fixed shapes.
