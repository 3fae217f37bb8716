# The Endless Almond Orchard

Stand in a perfectly planted orchard and turn slowly. Sunlit avenues open wherever the trees line up,
and each is named by a fraction: 2/5 goes two rows across for every five along.

- **Turn** by dragging or with ← and →. **Zoom** with the wheel, a pinch, or + and −, and narrower
  avenues open between the wide ones.
- **Stop at an avenue,** and it flowers on your chart, which is the Stern–Brocot tree. Pick a bud to
  turn to one that you haven't found.
- **Look behind** an avenue's first tree, to see the line of trees that it hides.
- **Walk** by the map, with W, A, S and D, or with ↑ and ↓. Each **challenge** asks for a spot from
  which all the pink trees are visible. Hints sieve the map, one factor at a time.
- **Zoom along the golden ratio,** root two or pi, and watch their near misses slide by.

It's written in Stet, whose pages are experimental. It has only been tried in Chromium.

    stet run --watch    # serves it on port 8080
    stet prove          # proves the claims
    stet test           # runs the tests, which need Node 22.15 and Chromium
    stet release        # writes the site to site/dist

## The rules, and what's proved

**From a planting spot, a tree is visible exactly when its row and column offsets share no factor
above one.** That's proved of the function that the scene, the map and the challenges all ask. It's
also proved that this agrees with geometry: no tree stands on the line to a visible tree, and every
hidden tree has a visible one on the line in front of it.

**Avenues are named in lowest terms.** It's proved that every avenue and every fraction is in lowest
terms, that reducing a direction doesn't change it, and that one line of trees never has two
fractions. It's proved too that each fork of the chart is its two neighbors' tops and bottoms added
up. A saved fraction is checked as it's read.

**A challenge is set only after a spot that solves it has been found.** It's proved that every
challenge holds such a spot, has at least three trees, and isn't solved where it starts. It's also
proved that the search finds an answer if its plot has one, that any spot that sees every tree counts
as an answer and no other does, and that a hint never rules out an answer.

## What's only tested

- Everything that's drawn or written: the scene, the signs, the map, the chart and the list of trees,
  including the factor that it gives for a hidden one.
- Turning, zooming and walking, and finding which trees and avenues are in view.
- That planning a challenge ends, that its trees are all different, and that later ones are harder.
- That each avenue has just one place on the chart.
- Saving, the count of solved challenges, and use from two tabs.

## Choices that the brief left open

- "Along" is north or south, and "across" is east or west. An avenue shares its name, and its flower,
  with its mirror images. Due north is 0/1 and due east is 1/0.
- Every tree is in white blossom, so a challenge's trees are pink. They needn't fit in one view.
- You take the place of the tree on your spot, so standing on a pink tree's spot doesn't count as
  seeing it.
- Only trunks hide trees. From a spot, a hidden tree isn't painted at all, and a pink one shows
  through the crowns in front of it. Distant trees fade into haze until you zoom in.
- Zooming widens gaps faster than it thickens trunks, which no real lens does. It stops at ×16,384,
  which opens avenues whose trees are up to 768 rows apart. Walking stops a billion rows out.
- A challenge is solved by stopping on an answer. One that you were shown isn't counted.
- The chart, the challenge and your spot are kept in the browser. Help has a button to start over.

## The code

| In site/src | What's there |
|-|-|
| rules/ | The rules and their proofs, in whole numbers |
| motion/ | The camera, and how the visitor turns, leans and walks |
| paint/ | The scene and the map, on 2D canvases |
| state/ | The page's vars, and what it saves |
| views/ | The controls and panels, with their page tests |

The page uses Stet's look, icons, gestures, tabs, dialog, toasts, tooltips and shortcuts. It leaves
three parts that might have fitted:

- **extra/zoomable** is for a picture with edges. The orchard has none, and nor has the chart, which
  is climbed a sheet at a time so that its fractions stay readable.
- **extra/tree_view** draws indented rows, which would lose the chart's order from left to right.
- **extra/panes** would let the side panel be resized, but the chart and the map have fixed shapes.
