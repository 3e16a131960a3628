# Reviews

## 2027-01-09, of 1df70cb

Places are pixels in a window of 1280 by 800, unless another size is given. Bugs 1 and 2 have since been fixed, and so has the first thing to decide.

### What was tried

- **The built page, in Chromium:** about 1,600 random strokes, sweeps and keys, some in the middle of a gesture, with 66 reloads. Then two tabs, removing stages and putting them back, a device that's really full, nine small windows, and coloring in with 200 strokes, where the last took 0.17 s.
- **Stand it up:** several times over, and with Save stage, Lower it, Undo and Redo in the middle of a turn.
- **The rules, built natively:** 6,000 random drawings were searched and launched, and those that floated were melted 30 times and stood up. No launched outline crossed itself, no accepted berg leaned, every rejected one went over, and no stage was taken for damage. Another 1,500 were top-heavy with their feet far apart, a third of them nearly as large as the sheet.

No panic was seen, and no reload changed a berg's ice or lost a saved stage.

### Bugs, worst first

**1. Moving a drawing sideways can change the shape of its ice.**
- Input: draw a hill as two strokes, (560, 560) to (620, 300) and (620, 300) to (860, 560). With Move, lift it by dragging from (640, 200) to (640, 120). Now (600, 500) is ice and (740, 500) is sky. Then drag from (640, 150) to (740, 150).
- Right answer: the same ice, 100 further right, so (700, 500) is ice and (840, 500) is sky. The lines and their height are the same, and README.md says that moving a drawing never changes its shape. It allows either slope to be the filled one, but not a different one for each place.
- What it did: (700, 500) is sky and (840, 500) is ice. The fill jumps from the short slope to the long one, with about three times the ice. It jumps back when the hill is dragged left again.
- No lifting is needed. Draw (760, 450) to (640, 300) and (640, 300) to (520, 450), and drag them left by 100. Of 4,000 random freehand drawings, 5 had their ice changed by over a tenth by one sideways move.

**2. On a small phone that's on its side, saved stages can't be seen or pressed.**
- Input: float the castle and press Save stage. Make the window 568 by 320, or 667 by 331.
- Right answer: the stage is on the shelf, to open, download or remove, even if that takes scrolling. README.md says that stages stay for that, and the tests count a phone either way up among the windows that the page fits.
- What it did: the stage's card has no height, and shows only as a thin line above the toolbar. Scrolling doesn't bring it out. At 640 by 360 and 740 by 360 it's a strip 14 pixels high, with Download and Remove cut off. It's the same while drawing. At 844 by 390, or upright, it's fine.

**3. Once one stage has found no room, the page is wrong about the others.**
- Input: float the castle and save it as stage 1. Fill the device, as `set_storage_full(true)` does. Melt a little and press Save stage, which rightly says that stage 2 isn't saved. Then do either of these.
- Open stage 1 and press Save stage. It should say "That's already saved, as stage 1.", since it is, and is there after a reload. It says "Stage 1 isn't saved. Make room, and try again."
- Or remove stage 1, to make room as the page asks, and reload. It should be gone, as it is on a full device when no stage is waiting. It leaves the shelf with "Stage 1 removed.", and is back after the reload. In a run with a real quota too, the first stage to be removed stayed on the device, until a second was removed.

### For the owner to decide

- **Coming back to a tab can replace newer work.** Press Lower it on the flamingo, and go to another tab before it's launched. There press New drawing, draw a hut, and close that tab. Look at the first tab again, and press nothing. The next visit gets the flamingo, and the hut is lost. Leaving in the middle of Stand it up does the same. README.md does say that each is kept as it finishes, but also that the work that was changed last wins.
- **A huge rejected berg can be very slow to fall.** Of the 500 drawings that were nearly as large as the sheet, 22 took over 15 s to pass 45°, and one was at 3° after 90 s. None of the 1,000 at the window's size took that long. This was seen in the rules, and not on the page.
- **"Old waterlines" goes from 1 to 2 while the rolled rabbit is stood up,** though the ticket says that the turn adds none. README.md explains it: the gauge counts only those that are away from the surface.

## 2027-01-09, second review, of 0637e82

The code is as it was for the review above, whose findings weren't tried again. Places are as above. Bugs 1 and 2 have since been fixed.

### What was tried

- **The built page, in Chromium:** adding a stroke to a filled hill, nicking lines with the eraser, and drawing by touch on phones either way up. Then the keyboard alone, keys pressed while the help is open, a stroke that ends off the canvas, plain HTTP, and a browser that blocks storage.
- **Stages:** 124 of them and a reload, six removed in a row, a double click on Remove, and a downloaded picture.
- **Speed:** a scribble of 240 passes was rubbed into 481 lines. No step took over 0.3 s.
- **The rules, built natively:** 3,000 drawings that were partly rubbed out, lifted or sunk, or were only a few thin posts. The ice covered every point above the water. Each accepted berg stayed as drawn and came back from a push in the middle, and all 257 rejected ones went over. A fifth were then melted with a small brush, again and again. Each time that one was left alone, it came to rest with a tenth above the water, and made a sound stage.

No panic was seen, nothing saved was lost, and no fault was found in the floating or the melting.

### Bugs, worst first

**1. A blade of grass at a hill's foot takes all the ice out of the hill.**
- Input: draw a hill in one stroke, from (440, 550) through (640, 250) to (840, 480). It's filled, and it floats. Then add a short stroke beside its left foot, from (430, 550) to (415, 505).
- Right answer: the hill stays filled, so (640, 450) is still ice. README.md says that props "go away once another stroke does their job". The grass does no such job, since that foot was in the sea already, and the end that's propped is 400 pixels away.
- What it did: the fill vanishes, and the hill is a bare bent line. Find the rest then rejects it and it tips over, in three tries of three. The same grass 30 pixels further left leaves the hill filled.

**2. On a phone that's on its side, a gap far narrower than a fingertip isn't closed.**
- Input: in a window of 667 by 331, draw a house in two strokes that miss by 6 pixels at the ridge. One is (283, 168), (283, 115), (330, 85), and the other is (336, 85), (383, 115), (383, 168).
- Right answer: one solid house, with ice at (333, 135). README.md says that strokes join where they "come within a fingertip", and that "a gap at the end of a stroke is always closed". The same house, at the same size in pixels, is solid at 390 by 664 and at 1280 by 800.
- What it did: the house is two halves, with a slit of sky from the ridge down to the sea. It's the same at 844 by 340. A finger can't be expected to land closer than that.

**3. A drawing can be moved out of sight behind the saved stages, and stays there.**
- Input: save five stages, and press New drawing. Draw a hut through (560, 547), (560, 440), (680, 440) and (680, 547). With Move, drag from (620, 300) to (1180, 300).
- Right answer: the hut comes into view. README.md says, "If a drag leaves any of the drawing out of sight, the camera then brings it into view."
- What it did: the camera stays still, and the page looks empty but for a sliver between two cards. With three stages most of the hut is hidden, and still is after a reload. Undo brings it back.

### For the owner to decide

- **The smallest nick with the eraser can change most of the ice.** README.md says that a narrow cut is closed like any other gap. It is, but the line then counts as two strokes, which are propped differently.
  - Draw the hill of bug 1, without the grass, and tap the eraser at (640, 232). That cuts 3 pixels from its peak, and all of its fill goes.
  - Draw a loop through (540, 250), (740, 250), (760, 330), (640, 400), (520, 330) and (540, 250), and tap the eraser at (778, 330). That cuts 6 pixels, and its thin stalk becomes a block of ice 220 pixels wide.
- **The caption takes no account of a hold.** Float the castle, press at (380, 350), pull to (380, 720) and keep holding. As it swings past 45°, the caption says "It has found another way to float", though it's only being held there, and comes upright when it's let go.
