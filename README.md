# The Endless Almond Orchard

This web page stands you in a perfectly planted orchard, where you can see fractions and common factors
for yourself. As you turn, sunlit avenues open wherever the trees line up. Each is named by a fraction,
so 2/5 goes two rows across for every five along. The avenues that you find fill a branching chart, and
challenges ask you for a spot from which several pink trees are all visible.

## Your first visit

The page is written in Stet, whose pages are experimental, and it has only been tried in Chromium. You
need `stet`, and Node 22.15 or later. Run this in the project's top folder:

    stet run --watch

1. Open http://127.0.0.1:8080. You're "At the gate" among rows of white trees, and the chart beside
   them says "No avenues yet".
2. Two buds lie on the ground under the chart's tree. Pick the one on the right. You turn to face east
   down a sunlit avenue, the caption says "1/0" and "Straight across the rows", and the bud flowers.
3. Press "Walk down it". You step to "1 east, 0 north", petals fall, and the page says "Challenge 1
   solved: every pink tree is visible from here." You're turned past the three pink trees, and end up
   facing 4/7, which flowers too.
4. Open "Map and challenge". It says "1 solved" and "3 of 3 visible", and offers "Next challenge".

## The rules that must always hold

A challenge's *start* is the spot where it begins, and an *answer* is a spot from which all its pink
trees are visible.

The proofs are about the rules, and not about what's drawn or saved. That the page gives a rule the
right spot and trees, shows its result and saves it is only tested. Anything else in this file that
isn't called proved is at most tested.

1. **From a planting spot, a tree is visible exactly when its row and column offsets share no factor
   above one.** That's proved, and so is that no tree stands in front of a visible one, and that a
   visible one stands in front of each hidden one. It's proved that the list of pink trees says
   "Visible" just when a tree is, and gives a hidden tree's greatest shared factor.
2. **Avenues are named in lowest terms.** That's proved, and so is that putting a direction in lowest
   terms doesn't change it, and that one line of trees never has two names.
3. **Each avenue has just one place on the chart.** It's proved that each fork adds up its two
   neighbors' tops and bottoms, that exactly one climb from the trunk leads to each avenue, and that
   this climb is always found. Only 0/1 and 1/0 lie on the ground instead. Which sheet of the chart shows
   an avenue, and where, is only tested.
4. **A challenge is set only after a spot that solves it has been found.** That's proved of every
   challenge, whether it's numbered, planted, linked or reloaded. It's also proved that the start is
   never an answer, and that any spot that sees every pink tree is one, and no other.
5. **The page says that no spot anywhere will do only when that's true.** That's proved, and so is that
   the trees that it blames are yours, and spoil every spot by the factor that it names.
6. **The page never tells you to look for an answer on a map that has none.** It's proved that the page
   knows whether the challenge's map has one, and whether the part that you see does. That it then says
   the right words is only tested.
7. **A pick acts on the spot that you saw under your finger or pointer.** That's only tested.
8. **A numbered challenge that you solve stays solved and counts once, and one that you were shown
   doesn't count.** That's proved of each step by itself: stopping on a spot, being shown an answer, and
   moving on. That it holds across reloads and tabs is only tested.
9. **Planting, playing your own challenge, opening a link or adding a tree never changes your numbered
   challenge or your count solved.** It's proved that beginning to plant, setting your own and adding a
   tree never call the function that saves your progress. That function also checks, on every call, that
   you aren't planting or playing your own. That nothing changes your progress in another way is only
   tested.
10. **"One more tree" keeps every pink tree where it was and adds exactly one, which is hidden from the
    spot where you asked.** That's proved.

## Looking and walking

You turn by dragging or with ← and →. Each click or tap in the scene turns you to an avenue, so a double
click can turn you twice. "Along" is north or south, and "across" is east or west, so due north is 0/1
and due east is 1/0. An avenue shares its name and its flower with its mirror images.

You zoom with the wheel, a pinch, or + and −, and narrower avenues open between the wide ones. Zooming
widens gaps faster than it thickens trunks, which no real lens does. It stops at ×16,384, which opens
avenues whose trees are up to 768 rows apart. Distant trees fade into haze until you zoom in.

You walk by the map, with ↑ and ↓, or with W, A, S and D. Those four go by the letter that's typed, and
not by their place on the keyboard. Walking stops a billion rows out. You take the place of the tree on
your spot, so that tree is neither visible nor hidden.

Only trunks hide trees. From a spot, a hidden tree isn't painted at all, and "Look behind it" shows the
line of trees that an avenue's first one hides. Every tree is in white blossom, so a challenge's trees
are pink, and they show through the crowns in front of them. The caption may cover a tree's sign on a
phone on its side, or in a long line of pink trees.

If the browser resets its graphics, the scene and the map come back by themselves.

## The chart

When you stop at an avenue, it flowers on your chart, which is the Stern–Brocot tree. Picking a bud
turns you to an avenue that you haven't found. Three buttons zoom along the golden ratio, root two and
pi. Their near misses slide by, and the page says how close the last one is.

## The map

A challenge's map is 13 rows by 13. It runs from 6 west to 6 east of the start, and from 2 south to 10
north. A pink ring on it marks a tree that hides a pink one. You pick a spot to walk there, and each of
the four arrow buttons takes one step, even past the edge. The map then follows you. It's proved that
it doesn't move until you leave it, and that no walk ends off the part that's shown.

If an open challenge has no answer on its map, the words above it say that the answers lie beyond it,
even when they also give a hint or a new tree's letter. They tell you to step past the edge, until the
part that you see has an answer. If the map has answers and you've left them all behind, they tell you
to head back.

The map keeps its place on the screen when the words around it change. Those above it always get the
room that the longest would take, and the panel doesn't get shorter while it's open. At 390 by 800, the
scene, the words, the map and its key all fit on the first screen.

A double click or tap walks you to the spot under its first press, though the map may have followed you
since. A press is part of one if it's within 16 pixels of the last, you've taken no other step, and it
comes within half a second or the browser counts it as one. While you plant, each press counts.

## Challenges

A numbered challenge has three to eight different trees, and they and an answer are on its map. It
starts where you stand, unless you're within 12 rows of the orchard's edge. All of that is proved, but
that there's a challenge for every number isn't. Challenges gain a tree up to the sixth, and are chosen
more awkwardly up to the twelfth. Later ones are new puzzles, but no harder. Their trees needn't fit in
one view.

You solve a challenge by stopping on an answer for a quarter of a second, or you can press "Show me".
Either way, you're then turned past each pink tree. In three cases you can stand on an answer without
solving it, until you step off and back, or reload:

- You arrived while you were planting. A walk that's still under way when you cancel does count.
- You went back to the numbered challenge, having left it on your way to that answer.
- Another tab changed the challenge while you stood there. So a forgotten tab can't solve one for you.

Each hint darkens the spots that one more factor spoils, by 2, 3, 5, 7 and then 11. It's proved that
hints rule out just those spots, and so never an answer, and that all five leave only answers on the
challenge's map. Beyond it there are no more hints, and a factor of 13 or more can spoil a light square.

## A challenge of your own

"Plant your own" starts a challenge where you stand. If you're within 100 rows of the orchard's edge, it
starts at the gate instead, so that every spot that's searched can be walked to, and you're taken there
once it's set. You stand still while you plant, and the keys that step move a cursor on the map.
Canceling goes back to the challenge that you were on, even one of your own.

A pick turns a spot pink or white again, and changes no other. It's refused just when it's the start,
off the map or a thirteenth tree. The trees are lettered west to east, then south to north. All of that
is proved, and so is that a challenge from a link or a save keeps those limits and has no tree twice.

After each change you get the first of these verdicts that applies, and only 4 and 5 can be set:

1. There are fewer than three trees.
2. The start already sees them all.
3. No spot anywhere sees them all, by a factor of 2, or else of 3. The four or nine trees to blame are marked.
4. The map has so many answers.
5. The map has none, and the nearest is so many steps from the start.
6. None was found within 100 steps.

"Show me" walks to the answer nearest the start, on the map if there is one. Ties go to the
southernmost, then the westernmost. That choice is proved, and so is which verdict you get, and the
steps in verdict 5. The count in verdict 4 is only tested.

"Copy link" gives an address that ends in each tree's east and north from the start, as in
`?trees=0,2,0,3,1,2`. It sets that pattern from wherever its visitor stands. A link that can't be set
says why, and changes nothing. Either way, its query is taken out of the address as soon as it's read.
That a link or a save gives back the same trees is only tested.

"Back to challenge N" returns you to where you left the numbered one. Going back, opening a link or
setting another challenge drops your own without asking.

## One more tree

"One more tree" is offered once you've arrived on an answer to a challenge that's solved or shown,
whether it's numbered or your own. It isn't offered with 12 trees, or if the start is within 100 rows of
the orchard's edge. That's proved, apart from waiting for you to arrive.

A hidden tree will do if you could have planted it, and it leaves a challenge with verdict 4 or 5. It
needn't leave an answer on the map. Of the trees that will do, you get the one that's the fewest steps
from you, then the southernmost, then the westernmost. If none will do, the page says so and changes
nothing. It's proved that this is the tree that's chosen, that the start stays the same, and that you're
refused only if none will do.

The result is a challenge of your own, in place of any that you had. It's open, has no hints, and is
lettered afresh. You stay on your spot and are turned toward the new tree. The words above the map give
its letter until you take a hint, finish the challenge or reload.

## What's saved

The browser keeps your chart, both challenges, their hints and your spot in each. It doesn't keep trees
that you haven't set, and if it's killed, it can lose its last minute of saves. A numbered challenge's
trees aren't saved, but are planned again from its number. **So the planner mustn't change,** and
planner.tests pins 15 of its patterns.

What's saved is checked as it's read. An avenue that's damaged, isn't in lowest terms, or is too narrow
ever to have been found is left off the chart, and the others are kept. It's proved that one that's
saved twice counts once. A chart that isn't a JSON list, a spot outside the orchard, a damaged count of
hints, or more solved challenges than were set is treated as if it hadn't been saved. Your own challenge
is read as a link is, and judged again. If it fails, you're back on the numbered one, where you left it.

"Start over", in the help, clears everything once you've said yes. It's proved that it clears nothing
until a dialog has been confirmed, which rests on Stet's experimental model of a page. That it's the
right dialog, and that nothing else clears your chart or your progress, are only tested.

## Working on it

    stet prove          # proves the claims
    stet test           # runs the tests, which need Chromium
    stet test --scripts # also resets the graphics under the built page
    stet release        # writes the site to site/dist

When they're run as root, the scripts in test/ start Chromium without its sandbox.

| In site/src | What's there |
|-|-|
| rules/ | These are the rules and their proofs, in whole numbers. |
| motion/ | This is the camera, and how the visitor turns, leans and walks. |
| paint/ | This paints the scene and the map on 2D canvases. |
| state/ | These are the page's vars and saves. quest.stet picks between numbered.stet and own.stet. |
| views/ | These are the controls and panels. |

Tests sit beside the code that they test, and share helpers.tests and rules/samples.tests. Plain models
check the trees and avenues in the scene, the map, the hints, the words above the map, double presses,
the verdicts and the added tree. Keep each model and spec function apart from the code that it checks.
The layout is tried in windows from 320 pixels by 200, and saving with a full storage and from two tabs.

The tests leave these gaps:

- The scene's shapes and colors are only spot-checked.
- The scripts reset a GPU that's drawn in software, and no real device has been tried.
- Only the first 300 numbered challenges are tested to be planned, and to be all different.
- No planting is known that gets verdict 6, as the farthest answer found is 36 steps away. Nor is a
  challenge known where no tree will do. So both are tested with a shorter search, and the words for the
  second were only checked by hand.
- The words for a browser that won't copy a link are untested, since the test browser always will.

The page uses Stet's look, icons, gestures, tabs, dialog, toasts, tooltips and shortcuts. It leaves
three parts that might have fitted:

- **extra/zoomable** is for a picture with edges. The orchard has none, and nor has the chart, which
  is climbed a sheet at a time so that its fractions stay readable.
- **extra/tree_view** draws indented rows, which would lose the chart's order from left to right.
- **extra/panes** would let the side panel be resized, but the chart and the map have fixed shapes.
