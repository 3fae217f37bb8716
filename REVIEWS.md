# Reviews

## 2027-01-08, after "One more tree" (9131621)

I found two small bugs, and no lost data, panic, or wrong answer about a tree, an avenue or a challenge.

### Bugs

**1. In a narrow panel, the map jumps as she plants, so picking a tree again plants another.**

- Input: a new visitor, on a touch screen of 844 by 390 or 915 by 412 (a phone on its side), or with a
  mouse in a window of 900 or 960 by 700. She presses "Plant your own", and picks (0,2), (1,2), (0,3)
  and (1,3). Told that no spot will do, she picks the same point of the screen again, a second later.
  This is case 1 of the planting ticket.
- Right answer: (1,3) turns white, which leaves three trees and "18 answers on the map". A pick shouldn't
  move the map from under her. It stays still at 390 by 800, where a test demands that, and at 1280 by 720.
- What happened: the fourth pick moved the map down by a row or more (23 pixels by touch, 32 by mouse).
  The next one turned (1,4) pink, and left her with five trees.

**2. The numbered challenge is solved after a cancel, which README.md rules out.** This does no harm,
since she did pick the answer.

- Input: a new visitor picks (-6,-2) on the map. During that two-second walk, she presses "Plant your
  own", and "Cancel" half a second later.
- Right answer: challenge 1 is open, with "0 solved". The owner has settled that "If you left it on your
  way to an answer, you have to step off that spot and back, or reload."
- What happened: it was solved as she arrived, with "1 solved".

### For the owner to decide

- **On a touch screen of 390 by 800, the map's key is cut off.** It runs from 794 to 812 pixels down, so
  she has to scroll to learn what the ring means. The map itself just fits. The tests of that screen use
  a mouse, and the panel is taller by touch.
- **Should "One more tree" prefer a tree that leaves an answer on the map?** After "Show me" and one press,
  challenges 6, 7, 9, 11, 12 and 13 have none there. The panel says so, but the hints then darken the
  whole map, and without a keyboard she can leave it only by walking down an avenue.
- **Beyond the map, the last hint leaves light squares that aren't answers,** as README.md says. Open
  `?trees=-6,-1,-5,10,-4,7,-4,9,6,-2,6,0`, take five hints, and walk to (7,-1). No light square is
  nearer the start, but A is hidden there by a factor of 13.
- **Her own challenge can be left open while she stands on its answer.** Open `?trees=0,2,0,3,1,2`, pick
  (-1,-1), press "Plant your own" on the way, and cancel after arriving. The page says both "3 of 3 visible"
  and "Find a spot". That's settled for the numbered challenge, but not for hers.
- **"Back to challenge N", or opening a link, erases her own challenge without asking.** The tickets ask
  for that, but she may now have built it up over nine rounds, and only a link that she copied brings it back.

### What I tried

All but the last were on the built page in Chromium, with real clicks, keys and taps.

- 69 generated links, from the gate and from as near the edge as is allowed. The 41 that could be set
  were taken to 12 trees by "Show me" and "One more tree", with some reloads. Each spot, new tree, letter,
  bearing and list matched a model written apart from the code, over 259 added trees.
- Double clicks and repeated Enter on buttons that give way to others, with and without reduced motion.
- A link in a second tab, the browser's Back and Forward, and storage that's blocked or really full.
- Fourteen odd links, such as ones with huge numbers, signs, a trailing comma or 3,001 numbers.
- The three dives, planting in over a dozen shapes of window, and some 1,200 random steps.
- Planning the first 5,000 numbered challenges, which always ended.
