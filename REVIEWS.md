# Reviews

## 2027-01-08, after "One more tree" (9131621)

I found two small bugs, and no lost data, panic, or wrong answer about a tree, an avenue or a challenge.

### Bugs

**1. In a narrow panel, the map jumps as she plants, so picking a tree again plants another.**

- Input: a new visitor, on a touch screen of 844 by 390 or 915 by 412 (a phone on its side), or with a
  mouse in a window of 900 or 960 by 700. She presses "Plant your own", and picks (0,2), (1,2), (0,3)
  and (1,3). Told that no spot will do, she picks the same point of the screen again, a second later.
  This is case 1 of the planting ticket.
- Right answer: (1,3) turns white, which leaves three trees and "18 answers on the map". A pick shouldn't
  move the map from under her. It stays still at 390 by 800, where a test demands that, and at 1280 by 720.
- What happened: the fourth pick moved the map down by a row or more (23 pixels by touch, 32 by mouse).
  The next one turned (1,4) pink, and left her with five trees.

**2. The numbered challenge is solved after a cancel, which README.md rules out.** This does no harm,
since she did pick the answer.

- Input: a new visitor picks (-6,-2) on the map. During that two-second walk, she presses "Plant your
  own", and "Cancel" half a second later.
- Right answer: challenge 1 is open, with "0 solved". The owner has settled that "If you left it on your
  way to an answer, you have to step off that spot and back, or reload."
- What happened: it was solved as she arrived, with "1 solved".

### For the owner to decide

- **On a touch screen of 390 by 800, the map's key is cut off.** It runs from 794 to 812 pixels down, so
  she has to scroll to learn what the ring means. The map itself just fits. The tests of that screen use
  a mouse, and the panel is taller by touch.
- **Should "One more tree" prefer a tree that leaves an answer on the map?** After "Show me" and one press,
  challenges 6, 7, 9, 11, 12 and 13 have none there. The panel says so, but the hints then darken the
  whole map, and without a keyboard she can leave it only by walking down an avenue.
- **Beyond the map, the last hint leaves light squares that aren't answers,** as README.md says. Open
  `?trees=-6,-1,-5,10,-4,7,-4,9,6,-2,6,0`, take five hints, and walk to (7,-1). No light square is
  nearer the start, but A is hidden there by a factor of 13.
- **Her own challenge can be left open while she stands on its answer.** Open `?trees=0,2,0,3,1,2`, pick
  (-1,-1), press "Plant your own" on the way, and cancel after arriving. The page says both "3 of 3 visible"
  and "Find a spot". That's settled for the numbered challenge, but not for hers.
- **"Back to challenge N", or opening a link, erases her own challenge without asking.** The tickets ask
  for that, but she may now have built it up over nine rounds, and only a link that she copied brings it back.

### What I tried

All but the last were on the built page in Chromium, with real clicks, keys and taps.

- 69 generated links, from the gate and from as near the edge as is allowed. The 41 that could be set
  were taken to 12 trees by "Show me" and "One more tree", with some reloads. Each spot, new tree, letter,
  bearing and list matched a model written apart from the code, over 259 added trees.
- Double clicks and repeated Enter on buttons that give way to others, with and without reduced motion.
- A link in a second tab, the browser's Back and Forward, and storage that's blocked or really full.
- Fourteen odd links, such as ones with huge numbers, signs, a trailing comma or 3,001 numbers.
- The three dives, planting in over a dozen shapes of window, and some 1,200 random steps.
- Planning the first 5,000 numbered challenges, which always ended.

## 2027-01-08, a second look at the same code (1b62206)

This one looked where the first didn't. I found two more bugs, and no lost data, panic, or wrong name
or verdict. I didn't try the first review's two again.

### Bugs

**1. After the browser resets its graphics, the orchard has no trees until she reloads.** That's rare,
but can come with a driver's reset, or a phone that's short of memory. Nothing that's saved is lost.

- Input: open the page in a Chromium whose canvases use the GPU, and send it the DevTools command
  `Browser.crashGpuProcess`. Then turn, walk or zoom. With no GPU here, I ran it headless with
  `--enable-gpu --use-gl=angle --use-angle=swiftshader --enable-unsafe-swiftshader --ignore-gpu-blocklist
  --enable-gpu-rasterization`. I saw it in both of two runs, and haven't tried a real device.
- Right answer: the trees come back, since the browser gives the canvas back by itself
  (`contextrestored` fires). Seeing which trees are visible is the point of the page.
- What happened: the scene was blank until she moved. Then the sky, the grass, the sunlit lane and the
  map came back, but no tree did, white or pink. The signs stood on an empty plain, and nothing said to
  reload. Turning, walking, zooming and resizing the window didn't help. A reload did.

**2. Once she's beyond the map, a double click on a spot walks her past it.**

- Input: a new visitor at 1280 by 720 opens `?trees=-6,-1,-5,10,-4,7,-4,9,6,-2,6,0`, whose answers are
  all beyond the map. She picks (6,4), and presses D three times to reach (9,4). Then she double-clicks
  (7,3), which is two squares left of her and one down. The clicks were 150 ms apart.
- Right answer: she walks to (7,3) and solves it, as she does with one click. That's the only spot
  that she pointed at.
- What happened: the map moved two columns at the first click, and the second sent her to (5,3), with
  "5 of 6 visible" and the challenge still open. It happens in a numbered challenge too: from (12,4) in
  challenge 1, a double click on (9,4) ended at (6,4).

### For the owner to decide

- **On a phone on its side, the caption covers the nearest tree's sign.** Face 0/1 on a touch screen of
  844 by 390, and 14 of the sign's 20 pixels are under it. It's much the same at 915 by 412 and 667 by
  375. The test that forbids this is only for 390 by 800.
- **A long line of pink trees pushes their signs out of sight.** Open
  `?trees=0,1,0,2,0,3,0,4,0,5,0,6,0,7,0,8,0,9,0,10` at 1280 by 720, and face north. H's and I's signs are
  under the caption, and the rest aren't in order of distance. The list and the map are right.
- **Should W, A, S and D go by their place on the keyboard?** The W key does nothing when it types "ц",
  as in a Russian layout. The arrows on the map are another way to step.

### What I tried

All of it was on the released page in Chromium, with clicks, keys and touches sent through DevTools.

- 220 random picks of buds, climbs and zooms, which reached 86 avenues as narrow as 151/663. Each name,
  bearing, flower and pair of neighbors matched a model written apart from the code.
- A whole turn by "Next avenue" at ×1 and ×4, which met all 72 and 264 avenues in order.
- A tap off the middle of each of the map's 169 squares, on a touch screen of 360 by 640, reading back
  her spot and the list. This check and the two above used reduced motion.
- Drags that end outside the scene or take in a right click, a pinch from one point, three fingers,
  and a finger held on a sign while she turns slowly.
- Keys after the focused button is disabled or gone, under both dialogs, and with Caps Lock.
- A held Enter on "Start over", and whether a double tap could reach "Clear it all" in 11 shapes of window.
- Walking some 115,000 rows down 610/377 and being shown back, and a saved chart of 10,213 avenues.
  Neither slowed the page much.
- Dark mode, forced colors, a 24-pixel font, going offline, and going back from a link in the other tab.
