# The Rest of the Iceberg

This is a web page where a child draws the tip of an iceberg, and the page invents a hidden underside that would really hold it up. The berg can then be pushed, melted until it rolls over, and saved. It works with a mouse, a finger or the keyboard.

It's written in Stet, whose pages are experimental, and it has only been tried in Chromium.

## Running it

You need `stet`, and Node 22.15 or later. Run these from the top of the project.

    stet run --watch    # serves the page at http://127.0.0.1:8080
    stet test           # runs the tests, of which the page's need Chromium
    stet prove          # proves the rules that are written as claims
    stet release        # writes the site to site/dist

## An example

1. Run `stet run --watch`, and open http://127.0.0.1:8080.
2. Press **Rabbit**, which draws one for you.
3. Press **Find the rest**. Shapes are tried under the water, and after a few seconds the caption says, "It floats, just as you drew it!"
4. Press **Melt**. Drag from the sky straight down through the whole berg, just to the right of the rabbit, and then do the same just to its left.
5. Wait a few seconds, and the caption says, "It rolled over!" A pink stripe marks its old waterline. Each underside is different, so if yours only leans, melt some more off its sides.
6. Press **Save stage**. A saved berg is called a *stage*, so its picture appears as Stage 1. It's still there after a reload.

Then press **New drawing** and draw your own, in as many strokes as you like. Or try the **Flamingo**, which tips over, and then **Lower it**. The `?` key lists all the keys.

## What's proved, in brief

A proof covers every input, while a test tries some. These are the main rules that are proved:

- Fitting an underside never moves a point of the drawn tip.
- An underside is accepted only if it supports the weight and is turned back from small tilts, by the textbook's formulas. Only an accepted berg is said to float.
- Moving a drawing keeps the shape of its lines, and the eraser and the warm brush leave alone what they don't reach, apart from tiny leftovers.
- Standing a berg up doesn't change its ice, and nor does saving it, unless it's then taken for damage.

It's only tested that the ice follows the strokes, that the formulas are true to the geometry, and that a berg moves as they predict. So is what's painted, what a gesture or a button passes to the rules, how a distance or a tilt is measured, and what counts as nearly still. The proofs are about calls that return, and go by the computer's own rounded arithmetic.

Each subject below gives its rules and their limits, and says which of them are proved. [The map of the code](#the-code) comes last.

## Drawing

A drawing is measured in *units*, which don't change with the window. The castle is 340 units wide. The ice that a drawing makes above the water is its *tip*.

- What you enclose turns to ice. That includes a space that's closed in by lines and the sea, even between an animal's legs. The lines stay on the ice as darker marks, called *grooves*.
- The pen ignores what's drawn under the water.
- A line that's shorter than 14 units is a *dot*, such as an eye. A new dot is taken only on ice.
- The drawing is on a *sheet*, which is 4,000 units wide and goes 2,000 above and below the sea. A stroke that's drawn past its edge is flattened against it. That edge only comes into view once the camera has pulled back from a very large drawing or berg, or followed a drawing that was moved there.
- Pen is the drawing tool when the page opens and after New drawing. Otherwise the last choice stays.

It's proved that:
- A drawing's ice depends only on the lines that are in it now, and is exactly the same whatever order they were drawn in. Only the order of its dots can matter.
- Dots aside, what was drawn earlier never keeps a line out of the drawing. A stroke is refused only if no part of it is kept.
- Smoothing a stroke adds no point and strays from none by more than its tolerance, and cutting it at the water loses no point above it.

What counts as a dot or as on the ice is only tested. So is that the ice covers the pen's whole path above the water.

## Gaps

A *fingertip* is 22 units, and a line that stops within one of something was meant to reach it.

- A gap of up to a fingertip at the end of a stroke is always closed, even to the stroke's own side. One along its side is closed only if something needs holding up.
- Turning the phone changes no ice, since a fingertip is in units.
- The usual view for drawing shows a fingertip as at least 10 pixels. So in a low window, a tall drawing reaches up behind the heading.
- The limit is that a fingertip shrinks with the picture once the camera has pulled back, and for a second while it glides in again. It pulls back for a drawing that doesn't all show. In the lowest window that's one over 357 units tall, which is about the flamingo's height.

The 10 pixels are proved, on any canvas. Closing the gaps, and the page's use of that view, are only tested.

## Holding a drawing up

Ice can't hang in the air, so the page adds *props*, which are unseen lines that go straight down. They shut ice in as any line does. A *loop* is a stroke that ends near where it began, and its one prop is a *stalk*. A *hill* has an end that comes back down from its top and stops in the air. Any other stroke, such as a leg or a plain slope, is a *post*.

**Strokes hold each other up** wherever they touch, cross or have a gap closed, and together they make a *figure*. No ice is added under a stroke that's held up.

**What meets a figure only at its foot holds none of it up,** if the figure stands in the sea. Its *foot* is the part within a fingertip of the water. So a hill stays filled when grass or a prop meets it there.

**Only a figure's lowest stroke is propped,** and it holds up the rest. Props go away once another stroke does their job.

| How the figure stands | A loop gets | A hill gets | A post gets |
|-|-|-|-|
| It's in the air | a stalk | props at both ends | props at both ends |
| It's one stroke in the sea, which meets nothing | a stalk | props at both ends | props at both ends |
| Just one of its strokes is in the sea, and that meets a stroke or a prop | nothing | props at its low ends | nothing |
| Two or more of its strokes are in the sea, or other props hold it up | nothing | nothing | nothing |

That has these limits:
- The lowest stroke may not be the one that was meant. A hill that's drawn as two slopes is filled under only one, even if their feet are level, and a stick person in the air gets ice under one leg.
- A stroke that stands in the sea and meets a hill above its foot is taken for a leg, and the hill's props go. A flagpole does that, and so does grass whose tip comes within a fingertip of the slope up there.
- A plain slope is a post, so it loses its fill when grass meets its foot.

**A prop stops at the first standing line beneath it,** though a lone hill is still filled over whatever is under it. The limit is that a hill that's drawn half over an eave fills the sky beneath that eave too, since a tip has no holes.

**Props hold up a smaller figure** that has an end or a loop stuck into their ice, such as a leaf on a stalk. They don't hold a larger one, or a stroke that they only pass through, so a hill under a sun is still filled.

**A dot holds no line up.** If the ice goes from under it, it gets a stalk.

All of these rules are only tested.

## Moving a drawing

**Move** slides the whole drawing with the pointer, while the camera keeps still. It stops at the edge of the sheet. Nothing else but Lower it ever moves the drawing.

- What goes below the sea is *sunk*. It shows faintly, makes no ice, and comes back when it's lifted. It's saved and kept with the rest of the drawing.
- The ice is what the lines above the water make, and is worked out when the drag ends. A peak that shows for no longer than a dot counts as one. A move up or down can change the ice, since the sea then cuts or holds the lines differently.
- If everything is sunk, Find the rest is off, and the caption says to lift the drawing.
- Afloat, sunk lines are grooves wherever there's ice, and don't shape the underside. The berg is said to float "with part of your drawing under water".
- If a drag leaves any of the drawing out of sight, the camera then brings it into view. It keeps its scale for what's sunk, while there's room. The limit is that a drawing can be moved behind the saved stages, and the camera leaves it there.

It's proved that:
- A move keeps every line and point, and shifts them all by the same amount, to within a billionth of a unit. It doesn't take the drawing off the sheet, so long as the drawing's edges were found correctly.
- After a sideways move of any drawing on the sheet, sunk or not, its ice is made from exactly the outline that it had, put that much further along.
- Leaving out what's sunk keeps every point that's above the water and none that's below. If nothing is sunk, it changes nothing.
- The caption says "just as you drew it" only if no point is sunk by more than a hundredth of a unit.

The rest is only tested. That includes finding the edges, that rounding doesn't build up over many moves, that a sunk line makes the ice that the pen would have made of it, and that a hill in the air is filled under the same slope however high it's lifted.

## Rubbing out

**Rub out** is a round eraser, 40 pixels across. It takes the parts of lines that it passes over, sunk or not, and any *scrap*, which is a piece that it leaves as short as a dot.

When it's lifted, the ice follows the lines that are left, so a narrow cut is closed like any other gap. The limit is that a nick makes two strokes of one, which can empty a hill or turn a loop's stalk into a block.

It's proved that a line that the eraser doesn't reach is still there exactly. So is each segment that it doesn't reach, unless that's left on a scrap. Every point that's left is a corner of an earlier line, or lies between two of its neighboring corners.

Which segments it reaches, what counts as a scrap, and that it cuts at its rim are only tested, against a model that walks along each line.

## Finding an underside

The berg is a flat slice of evenly dense ice, nine tenths as heavy as seawater. **Find the rest** tries undersides from deep and narrow to wide, until one is *accepted*. The berg is then *launched*, which puts it in the water, and the camera pulls back to show it.

- An underside is accepted exactly when it passes three checks. It displaces the berg's weight at the drawn waterline, its lift is under its weight, and it's turned back from ¼°, 1°, 2°, 4° and 6° on both sides, each at a level where it displaces its weight. One that's only feebly turned back fails. Weight and balance may be out by one part in a million.
- A deep, narrow berg can't hold up a tall tip, so most undersides are wide, with ledges that just reach the surface. The search stops at a width of six times the average depth, unless the tip's feet are further apart than that. So an underside may exist though none is found.
- If none is accepted, a *rejected* berg is launched and is seen to tip over. It's given a nudge, so that it can't balance on a knife's edge, and then moves by the same physics as any other. The limit is that a rejected berg of nearly the sheet's size can be very slow to fall.
- If every shape would only lean, the search goes on to deep, narrow keels, and shows one of those tipping over. So the berg that falls isn't always the nearest miss.

It's proved that:
- Every outline that's tried begins with exactly the tip's points, and has no other point above the water. Launching an outline doesn't change it or tilt it. Whatever is drawn, undone or redone, the search is for the current drawing's tip and doesn't move the drawing, and the berg that's launched is the one that the search kept.
- The three checks alone decide, and they compute the textbook's formulas for a polygon's area, center and wet part, which are written out separately in rules/textbook.stet.
- The caption says that a berg floats only if it was accepted, hasn't melted and is within 45° of upright. Such a berg meets those formulas, even if it came from a saved stage or a reload, since a whole berg is judged again when it's opened. If it came from neither, it has the drawn tip too.
- The search gives up only after at least 13 shapes have been rejected, and shows one that it expects to fall as far as any. That's 55° or more, unless it has tried 17.
- A rejected berg is never launched as a success, and until it melts its caption says that no shape would do. The caption says that a berg went over only while it's more than 45° from upright.

These are only tested:
- The formulas are true to the geometry, going by worked answers, a count of wet squares and a model that adds up level slices. No outline crosses itself, which the formulas take for granted.
- The search succeeds for ordinary drawings. An accepted berg stays at the height where it was drawn, and comes back when it's let go, from the tilts between the listed ones too.
- A rejected berg really goes past 45°, as its shape was expected to, even from a stage that was saved as it began to fall.

## Lowering a drawing

A rejected berg that hasn't melted offers **Lower it**, which looks for a depth where the drawing floats.

- If the lines above the water are in the air, they're set down on the sea, and that's the first depth to be tried. Then come six equal steps, each a tenth of the height that showed before the first. A depth that's off the sheet is left out.
- The drawing is seen to go down to the first depth where an underside is accepted. The lowering is finished when that berg is launched.
- If no depth will do, the caption says so, and nothing changes.

It's proved that a lowering is a move straight down, which leaves the drawing on the sheet. It only ends in an underside that was accepted for the lowered drawing's tip, so what's proved of an accepted underside holds for it too. It stops at the first depth where its search succeeds, and gives up only if that fails at them all.

The rest is only tested, including that its search finds what Find the rest would.

## Pushing and melting

**Push** a berg with a tap, or hold it and pull. The button with two arrows shows its weight and the water's lift.

- An accepted berg comes back from a tilt of up to 6°. The limit is that a tap on the far edge swings it further than that, and about one in 800 doesn't come back.
- If it goes over, the caption says, "It has found another way to float". The limit is that this is also said of a berg that's only held past 45°.

**Melt** is a warm brush, which takes bites out of the ice. Water runs through any hole that it makes.

- When the berg is cut in two, the larger piece goes on. The other floats in front of it for a few seconds and fades, and they don't collide.
- A *crumb* goes with the bite. That's a piece with under 0.03% of the first berg's ice, or a ring with no ice in it or round it.
- Once no piece has 1% of the first berg's ice, the berg has all melted, and those pieces fade too. That's checked on every bite, and so is that a bite leaves the berg with less ice or else leaves it alone.

It's proved that each edge of the ice that the brush doesn't reach is still there with exactly the same ends, on the berg or on a loose piece, unless it's on a crumb. A bite doesn't shift or turn the berg, or change its grooves or its old waterlines. Passing time never changes a berg's shape, and nor does a push.

Which edges the brush reaches, and how the cut ones are joined up, are only tested. So is that it takes just the ice under it, however the berg lies.

## Old waterlines

A berg is marked with each waterline that it rests at, and keeps the last 12. A mark shows as a stripe, and the gauge counts it, only while it's away from the surface.

It's proved that the step that adds a mark does so only while the berg is nearly still and isn't held, and only where the water turns it back from a degree to each side. It drops none but the oldest. The rest is only tested, including that a hold is noticed, and that a berg would stay at each of its marks.

## Standing a berg up

**Stand it up** begins a *turn*, which carries the berg back to the way up that it was drawn, and is finished when it lets the berg go. A hold or a sweep of the brush ends first, and the tool stays as it was.

- The turn takes a second, and goes the short way round without turning back, while the camera keeps the berg in view.
- A brush that's still down when the berg is let go begins to melt it then.
- The waterline that the berg lay at comes into sight as it turns, and one that it ends at goes out of sight. So the gauge that counts them can change.
- Any other command works during a turn, and Save stage saves the berg half turned. If Undo or Redo comes back to a berg that was turning, it goes on from there.

It's proved that:
- Asking starts a turn just when the berg is more than 10° from upright and isn't turning already.
- Until it's let go, the berg has exactly the same outline, grooves and old waterlines, and a push or the brush does nothing to it.
- It's let go exactly upright, at a depth that's worked out from its shape. It's then at rest, except that a rejected berg that hasn't melted is nudged, as it was at its launch.

The rest is only tested, including that the water bears its weight at that depth.

## Saved stages

A *stage* is a berg as it was at one moment. **Save stage** puts one on the *shelf*, which is a strip of pictures. Stages stay in this browser, to open again or to download as pictures.

- A stage opens with the ice that it was saved with. Changing its drawing, or trying another underside, works the ice out again from its strokes.
- A berg isn't saved again if a stage already has its ice and its stripes, and lies within 2° of it.
- A stage that finds no room on the device stays on the shelf until the page is closed, so that it can be downloaded. Saving it again is another try. The limit is that while one waits for room, a saved one is said not to be saved, and a removed one can be back after a reload.

It's proved that a stage holds the berg's exact outline, tilt, grooves, old waterlines and share of ice, and opens with them unless it fails a check for damage. Its drawing comes back with exactly the same lines and tip.

It's only tested that a real berg passes that check and opens at the same depth, that JSON and the browser's storage keep it, and that a stage is only called saved once it's on the device.

## Changes and Undo

A *change* is a stroke, a drag, a sweep of the eraser or the brush, a lowering, a turn, or a command that replaces what's on the page, such as opening a stage. A drag, a sweep or a lowering that alters nothing doesn't count. Nor does Save stage, a berg's launch, a push, its bobbing or its coming to rest, or opening or closing a tab.

- Each change is one step to undo, and Undo goes back 100 steps.
- A command that comes in the middle of a stroke, a drag or a sweep of the eraser keeps it as far as it has got. One that the browser takes back is dropped.

## The work in hand

The *work in hand* is the drawing or the berg that's on the page. It's kept in the browser after each finished change, Undo or Redo, but never in mid-sweep, and the next visit opens with it. It isn't a stage, so it's not on the shelf and takes no number.

- A drawing comes back with the same lines and ice. So does the drawing of a berg that was being searched for, or had all melted. New drawing clears the page for the next visit too.
- A berg comes back as a saved stage of it would. If it has come to rest since the change, it has that tilt and every old waterline. One that was turning comes back as it lay before the turn.
- The camera frames it afresh, Push is a berg's tool, the forces are off, and Undo has nothing to take back.
- Two tabs never change what the other shows, and the next visit gets the work that was changed last.
- A lowering or a turn is a *slow change*. It counts from when it's asked for, or when Undo or Redo comes back to it. It's kept when it finishes, unless another tab has made or begun a change since. Then that newer work stays kept, until the next change here. The limit is that if the other tab is closed halfway through its own slow change, neither is kept.
- If what was kept is damaged, the page opens empty, with its stages.
- If the device has no room, the page goes on working, and says once that the work can't be kept. Each change is another try, and until one succeeds the next visit gets what was last kept. New drawing needs no room.

The other limits are the browser's. There's room for about 5 MB, which is well over a thousand long strokes. A browser that crashes may lose the last minute, and it has no lock to settle what two tabs do within a few milliseconds.

It's proved that:
- The text that's made of the work reads back as exactly that work. Unless the work then fails a check for damage, its drawing has exactly the same lines and ice, and its berg opens as its stage would, or as it lay before a turn.
- Keeping the work writes to two places of its own, and never to a file, which is how stages are stored. So it can't change or remove a stage.
- When it only updates work that it has already kept, it first checks that no other change has been kept since. Before it keeps the end of a slow change, it checks that the device's note of the latest change is as it was at the start.

The last two go by Stet's experimental model of a page. The rest is only tested. That includes that real work passes the check, that damage is caught by it or by a checksum, that every change alters the note, and that a rest or a search's launch is only an update.

## Keys and small windows

- A shortcut acts once for each press, however long it's held. Undo, Redo and the arrow keys repeat.
- The keys for Pen, Move, Rub out, Lower it and Stand it up are I, V, R, L and U.
- In a low window, the three drawing tools show only their icons.
- Stand it up shows only its icon in a window under 1,000 pixels wide. Where Lower it would then need a row of its own, it and Push and Melt show only their words.
- Every stage can be reached, if need be by scrolling the shelf, in any window from 568 by 320 or 320 by 568. On a small phone that's on its side, the shelf stands beside the sea.

The tables in site/style.css say what each size of window gets.

## Speed

With fifty strokes, a drag or a sweep keeps to about 60 frames a second in Chromium, and Lower it answers within 0.2 s. The limit is that Lower it works the ice out afresh at each depth. With 600 strokes on top of each other, that's 8 s a time, and the page waits.

## The code

The code is in site/src. Its folder rules/ has the geometry, the physics and nearly all the claims, with no vars or views. Start at scene.stet, which holds a drawing and what has become of it.

| For | In rules/ |
|-|-|
| Geometry | plane, line, shape, grain, easing |
| Drawing | sketch holds the lines and their tip, with sheet, pen, dot, tool and samples |
| Making the ice | freezing makes the tip, with order and skyline, and its proofs are in freezing_proofs |
| Gaps and holding up | stroke, foot, figure, props |
| Moving and rubbing out | sliding, eraser |
| Finding an underside | fitting searches, underside invents the shapes, verdict judges them by buoyancy, and replay plays the search back. textbook is what the checks are proved against |
| Lowering | lowering finds the depth, and descent plays it back |
| A berg afloat | berg, with floe for its motion, bite and debris for melting, stripes, turn and event |
| Saving | stage, work |
| What's shown | camera, caption |

| For | In site/src |
|-|-|
| The state, and what changes it | session has the scene and Undo, hand the pointer, viewpoint the camera, album the stages, keeper the work in hand, and commands the buttons and keys |
| The views | app, picture, toolbar, gauges, shelf, help |
| What goes on the canvas | paint/ |

A module's tests are beside it, in a .tests file of the same name. Some subjects have a file of their own, which are gaps and sinking in rules/, and gaps, propping, moving, rubbing, lowering and standing for the page. The tests share rules/helpers.tests and visitor.tests.

The page uses Stet's look, icons, undo, storage, dialog, toasts, tooltips and shortcuts. It leaves out extra/gestures and extra/zoomable, since a drag here draws, moves, rubs, pulls or melts from its first pixel and the camera frames the berg by itself. The shelf shows its pictures in the order they were saved, so it needs neither extra/data_table nor extra/sortable. The work in hand isn't in a `storage.slot`, since a slot follows other tabs and can't be removed to clear a full device.
