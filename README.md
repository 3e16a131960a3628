# The Rest of the Iceberg

Draw only the tip, and the page invents a hidden underside that would really hold it up.

1. **Draw** above the water, in as many strokes as you like, or pick a sample. What you enclose turns to ice, and lines inside it stay as grooves. **Move** slides the drawing, and **Rub out** takes parts of it away.
2. **Find the rest.** Undersides are tried from deep and narrow to wide, until one floats your drawing upright. If none does, you watch it tip over. Try the flamingo, and then **Lower it**.
3. **Push** it with a tap, or hold it and pull. The button with two arrows shows its weight and the water's lift.
4. **Melt** it with the warm brush until it rolls. Each waterline that it rested at stays as a stripe. **Stand it up** shows what's left the right way up, and lets it roll again.
5. **Save** any stage. Stages stay in this browser, to open again or download as pictures.

Every change can be undone, and the work in hand outlasts a reload. It works with a mouse, a finger or the keyboard, and `?` lists the keys.

It's written in Stet, whose pages are experimental, and it has only been tried in Chromium.

    stet run --watch    # serves it at http://127.0.0.1:8080, and needs Node 22.15 or later
    stet test           # the page tests need Chromium
    stet prove
    stet release        # writes the site to site/dist

## Putting a drawing right

**Pen** is the tool when the page opens and after New drawing. Otherwise the last choice stays.

**Move** slides the whole drawing with the pointer, while the camera keeps still. It stops at the edge of the sheet, which goes as far below the sea as above it.
- What goes below the sea is *sunk*. It shows faintly, makes no ice, and comes back when it's lifted. Stages and the work in hand keep it.
- The ice is what the lines above the water make, and is worked out when the drag ends. A peak that shows for no longer than a dot counts as one.
- If everything is sunk, Find the rest is off, and the caption says to lift the drawing.
- Afloat, sunk lines are grooves wherever there's ice, and don't shape the underside. The berg is said to float "with part of your drawing under water".
- If a drag leaves any of the drawing out of sight, the camera then brings it into view. It keeps its scale for what's sunk, while there's room.

**Rub out** is a round eraser, 40 pixels across. It takes the parts of lines that it passes over, sunk or not, and any scrap that it leaves as short as a dot. When it's lifted, the ice follows the lines that are left. So a cut that's narrower than a fingertip is closed like any other gap.

**Lower it** is offered by a rejected berg that hasn't melted. Nothing else but Move ever moves the drawing.
- If the lines above the water are in the air, they're set down on the sea, and that's the first depth to be tried. Then come six equal steps, each a tenth of the height that showed before the first. A depth that's off the sheet is left out.
- The drawing is seen to go down to the first depth where an underside is accepted, and that berg is launched.
- If no depth will do, the caption says so, and nothing changes.

A drag, a sweep of the eraser or a lowering is one step to undo, and is kept as the work in hand once it's finished. A lowering is finished when its berg is launched. One that changes nothing is neither a step nor kept.

With fifty strokes a drag or a sweep keeps to about 60 frames a second in Chromium, and Lower it answers within 0.2 s. The limit is that it works the ice out afresh at each depth. With 600 strokes on top of each other, that's 8 s a time, and the page waits.

## Standing a berg up

**Stand it up**, or U, can be pressed while a berg is more than 10° from upright, and isn't already being stood up. A hold or a sweep of the brush ends first, and the tool stays as it was.

- The berg turns the short way round, in a second, to the way up that it was drawn. It's let go there, at rest, at the depth where the water bears its weight.
- A rejected berg that hasn't melted is then nudged, as it was at its launch, so that it can't balance on a knife's edge.
- While it turns it can't be pushed or melted, and the camera keeps it in view. A brush that's still down when it's let go begins to melt it then.
- Its ice, its grooves and its old waterlines don't change. A waterline only shows, and is only counted, while it's away from the surface. So the one that the berg lay at comes into sight as it turns, and one that it ends at goes out of sight.
- It's one step to undo, and is kept as the work in hand when the berg is let go. A reload on the way never gives a half turned berg, though Save stage saves one.
- Any other command works during the turn. If Undo or Redo comes back to a berg that was turning, it goes on from there, and until it's let go it's kept as it lay before.

## The work in hand

When the page is opened again in the same browser, it shows the work as it was after the last finished stroke, drag, sweep, lowering, turn or command, including Undo, Redo and opening a stage.

- A drawing comes back with the same lines and ice. So does the drawing of a berg that was being searched for, or had all melted.
- A berg comes back as a saved stage of it would. If it has come to rest since, it has that tilt and every old waterline.
- The camera frames it afresh, Push is the tool, and the forces are off.
- Undo starts with nothing to take back. New drawing clears the page for the next visit too.
- The work in hand isn't a stage. It's not on the shelf, and takes no number.
- Two tabs never change what the other shows, and the next visit gets the work that was changed last. Opening or closing a tab isn't a change, and nor is a berg's launch, a push, its bobbing or its coming to rest. Nor is a command that leaves the work alone, such as Save stage.
- A lowering or a turn counts as a change from when it's asked for, or when Undo or Redo comes back to it. It's kept when it finishes, unless another tab has made or begun a change since. Then that newer work stays kept, until the next change here. The limit is that if the other tab is closed halfway through its own lowering or turn, neither is kept.
- If what was kept is damaged, the page opens empty, with its stages.
- If the device has no room, the page goes on working, and says once that the work can't be kept. Each change is another try, and until one succeeds the next visit gets what was last kept. New drawing needs no room.

The limits are the browser's. There's room for about 5 MB, which is well over a thousand long strokes. A browser that crashes may lose the last minute, and it has no lock to settle what two tabs do within a few milliseconds.

## The rules that it keeps

The proofs are about calls that return, and go by the computer's own rounded arithmetic. These are only tested, for all of the rules below:
- What's painted, and which drawing, point or stage a gesture or a button passes to the rules. The tests read the page and its canvas back.
- How a distance is measured, how far a berg is from upright, and what counts as nearly still.

**Dots aside, the same strokes make the same ice, and none is added under a stroke that's held up.**
- Proved: a drawing's ice depends only on the lines that are in it now, and is exactly the same whatever order they were drawn in. Only the order of its dots can matter. The short peak of a sunk line counts as a dot.
- Proved: what was drawn earlier never keeps a line out of the drawing, except that a new dot has to be on the ice. A stroke is refused only if no part of it is kept.
- Proved of two steps on the way: smoothing a stroke adds no point and strays from none by more than its tolerance, and cutting it at the water loses no point above it.
- Only tested: what counts as a dot or as on the ice, which strokes hold each other up, that nothing is added under those, that what meets a hill only at its foot takes none of its ice, and where the props go. So is that the ice covers the path of the pen, and every line from end to end, as far as it's above the water.

**A gap of up to 10 pixels at the end of a stroke is closed, unless the camera has pulled back.**
- Proved: on any canvas, the usual view for drawing shows a fingertip as 10 pixels or more.
- Only tested: that a gap of a fingertip is closed, and that the page uses that view.

**Moving or lowering a drawing never changes its shape or loses any of it.**
- Proved of its lines: a move keeps every line and point, and shifts them all by the same amount, to within a billionth of a unit. A lowering is such a move, with no shift sideways. Neither takes the drawing off the sheet, though for a drag that depends on its edges being found correctly.
- Proved: leaving out what's sunk keeps every point that's above the water and none that's below. If nothing is sunk, it changes nothing.
- Only tested: finding the drawing's edges, that rounding doesn't build up over many moves, that the shift follows the pointer, and that a sunk line makes the ice that the pen would have made of it.

**Moving a drawing sideways moves its ice with it, and changes none of it.**
- Proved, for any drawing on the sheet, sunk or not: after a sideways move its ice is made from exactly the outline that it had, put that much further along.
- Only tested: that a hill in the air is filled under the same slope however high it's lifted. A move up or down can change other ice, since the sea then cuts or holds the lines differently.

**The eraser takes only what's under it, scraps aside, and moves nothing that's left.**
- Proved: a line that it doesn't reach is still there exactly. So is each segment that it doesn't reach, unless that's left on a scrap. Every point that's left is a corner of an earlier line, or lies between two of its neighboring corners.
- Only tested, against a model that walks along each line: which segments it reaches, that what's under it goes, and that each cut is at its rim. So is what counts as a scrap.

**A lowered berg is said to float only if it really does, with exactly the tip that shows.**
- Proved: a lowering only ends in an underside that was accepted for the lowered drawing's tip, so the next three rules hold for it too. It stops at the first depth where its search succeeds, and gives up only if that fails at them all. A new search never moves the drawing. The caption says "just as you drew it" only if no point is sunk by more than a hundredth of a unit.
- Only tested: what the depths are, that its search finds what Find the rest would, when the button is offered, and that a failure changes nothing.

**Fitting an underside never moves a point of the drawn tip.**
- Proved: every outline that's tried begins with exactly the tip's points, and has no other point above the water. Launching an outline doesn't change it or tilt it. Whatever is drawn, undone or redone, the search is for the current drawing's tip, and the berg that's launched is the one that the search kept.
- Only tested: that the tip follows the strokes, and that an accepted berg stays at the height where it was drawn. The camera does pull back to show the underside.

**An underside is accepted only if it supports the weight and rights itself after a small tilt.**
- Proved: an underside is accepted exactly when it passes three checks, which are run on every one. It displaces the berg's weight at the drawn waterline, its lift is under its weight, and it's turned back from ¼°, 1°, 2°, 4° and 6° on both sides, each at a level where it displaces its weight. One that's only feebly turned back fails. Weight and balance may be out by one part in a million.
- Proved: those checks compute the textbook's formulas for a polygon's area, center and wet part, which are written out separately in rules/textbook.stet.
- Proved: the caption says that a berg floats only if it was accepted, hasn't melted and is within 45° of upright. Such a berg meets those formulas, even if it came from a saved stage or a reload, since a whole berg is judged again when it's opened. If it came from neither, it has the drawn tip too.
- Only tested: that the formulas are true to the geometry, against worked answers, a count of wet squares and a model that adds up level slices. They take it that an outline doesn't cross itself, which is only tested too. So are the tilts between the ones listed, and that generated bergs come back when they're let go.

**When none is found, the berg is shown honestly tipping over.**
- Proved: the search gives up only after at least 13 shapes have been rejected, and shows one that it expects to fall as far as any. That's 55° or more, unless it has tried 17. A rejected berg is never launched as a success, and until it melts its caption says that no shape would do. The caption says that a berg went over only while it's more than 45° from upright. Passing time never changes a berg's shape, and nor does a push.
- Only tested: that the search succeeds for ordinary drawings, how far a shape is expected to fall, and that a rejected berg really goes past 45°, even from a stage that was saved as it began to fall. It's nudged as it's launched, or let go after being stood up, and then moves by the same physics as any other.

**Melting takes only what's under the brush.**
- Proved: each edge of the ice that the brush doesn't reach is still there, with exactly the same ends, on the berg or on a loose piece. The exception is a crumb, which goes with the bite. That's a piece with under 0.03% of the first berg's ice, or a ring with no ice in it or round it. A bite doesn't shift or turn the berg, or change its grooves or its old waterlines.
- Checked on every call: a bite leaves the berg with less ice, or else leaves it alone. Once no piece has 1% of the first berg's ice, the berg has all melted, and those pieces fade too.
- Only tested: which edges the brush reaches, that the ice under it goes, and how the cut edges are joined up. So is that every spot outside the brush stays as it was, on tilted and half melted bergs too.

**Standing a berg up never changes its ice or its grooves, and the turn adds and removes no old waterline.**
- Proved: from the start of a turn until the berg is let go, it has exactly the same outline, grooves and old waterlines, and a push or the brush does nothing to it. Which of those waterlines show can change as it turns, and so can the gauge that counts them.
- Proved: asking starts a turn just when the berg is more than 10° from upright and isn't turning already. It's let go exactly upright, at a depth that's worked out from its shape. It's then at rest, except for the nudge that a whole, rejected berg gets.
- Only tested: that the water bears its weight at that depth, that the turn takes a second and goes the short way without turning back, and that the berg stays in view. So are the end of a hold or a sweep, the step to undo, and when it's kept.

**Each stage can be saved, with its old waterlines.**
- Proved: a stage holds the berg's exact outline, tilt, grooves, old waterlines and share of ice, and opens with them unless it fails a check for damage. Its drawing comes back with exactly the same lines and tip.
- Proved of the step that adds a waterline: it does so only while the berg is nearly still and isn't held, and only where the water turns it back from a degree to each side. It drops none but the oldest of 12.
- Only tested: that a real berg passes the check for damage, that it opens at the same depth, that a berg would stay at each waterline that it's marked with, that a rest does leave one, that a hold is noticed, and which waterlines show as stripes. So are JSON, the browser's storage, and that a stage is only called saved once it's on the device.

**A reload never changes a point of a finished drawing, or the shape of a berg.**
- Proved: the text that's made of the work reads back as exactly that work. Unless the work then fails a check for damage, its drawing has exactly the same lines and ice, and its berg opens just as its stage would. One that was being stood up opens as it lay before the turn.
- Only tested: that real work passes that check, and that damage is caught, by that check or by a checksum. So is when the work is kept, which is after each change and each rest but never in mid-sweep, and that the page opens with it.

**Keeping the work in hand never changes or removes a saved stage.**
- Proved: it writes to two places of its own, and never to a file, which is how stages are stored. When it only updates work that it has already kept, it first checks that no other change has been kept since. Before it keeps the end of a lowering or a turn, it checks that the device's note of the latest change is as it was at the start. These go by Stet's experimental model of a page.
- Only tested: that stages are still there afterward, that changes are told apart, that tabs leave each other alone, and the notice that there's no room. So is that a rest, or the launch after a search, counts as such an update, that every change alters that note, and so that the next visit gets the work that was changed last, in whichever tab.

## What was decided

- The berg is a flat slice of evenly dense ice, nine tenths as heavy as seawater. Water runs through any hole that's melted in it.
- A deep, narrow berg can't hold up a tall tip, so most undersides are wide, with ledges that just reach the surface. The search stops at a width of six times the average depth, unless the tip's feet are further apart than that. "None is found" doesn't mean that none exists.
- A small tilt is up to 6°. The limit is that a tap on the far edge swings a berg further than that, and about one accepted berg in 800 doesn't come back.
- If every shape is rejected but would only lean, the search goes on to deep, narrow keels, and shows one of those tipping over. So the berg that falls isn't always the nearest miss.
- The pen ignores what's drawn under the water. A space that's closed in by lines and the sea is ice, even between an animal's legs.
- Strokes hold each other up wherever they touch, cross or come within a fingertip. A gap at the end of a stroke is always closed, even to its own side, and one along its side is closed if something needs holding up.
- **A fingertip is 22 units of the drawing, and the camera shows that as at least 10 pixels in any window.** So turning the phone changes no ice, and in a low window a tall drawing reaches up behind the heading. The limit is that a fingertip shrinks with the picture once the camera has pulled back, and for a second while it glides in again. It pulls back for a drawing that doesn't all show, which in the lowest window is one over 357 units tall, about the flamingo's height.
- A stroke that stands alone has its ends dropped to the sea, and a loop in the sky gets a stalk. These props stop at the first standing line beneath them, and go away once another stroke does their job. A lone hill is still filled over whatever is under it. The limit is that one that's drawn half over an eave fills the sky beneath that eave too, since a tip has no holes.
- **Where joined strokes reach the sea nowhere, the one that comes lowest is propped as if it stood alone,** and holds up the rest. The limit is that the lowest may not be the one that was meant: a hill drawn as two slopes is filled under only one, even if their feet are level, and a stick person in the air gets ice under one leg.
- Where just one of them reaches the sea, and its other end hangs back down, it's a hill and stays filled. If that end is its top, it's a leg or a post, and gets nothing.
- **A stroke or a prop that meets a hill only within a fingertip of the water holds none of it up,** so a hill with grass at its foot stays filled. One that stands in the sea and meets the hill any higher is taken for a leg, and the hill's props go. The limit is that a flagpole does the same, and so does grass whose tip comes within a fingertip of the slope up there. A slope that never hangs back down is still a post once grass meets it.
- Props hold up a smaller drawing that has an end or a loop stuck into their ice, such as a leaf on a stalk. They don't hold a larger one, or a stroke that they only pass through, so a hill under a sun is still filled.
- The pen stops at the edge of a sheet that's 4,000 by 2,000 above the sea, where the castle is 340 wide. That edge only comes into view once the camera has pulled back from a very large drawing or berg, or followed a drawing that was moved there, and a stroke that's drawn past it is flattened against it.
- A command that comes in the middle of a stroke, a drag or a sweep of the eraser keeps it as far as it has got. One that the browser takes back is dropped.
- A shortcut acts once for each press, however long it's held. Undo, Redo and the arrow keys repeat.
- The keys for Pen, Move, Rub out and Lower it are I, V, R and L, since P and M were taken. In a low window the three tools show only their icons.
- Stand it up shows only its icon in a window under 1,000 pixels wide. Where Lower it would then need a row of its own, it and Push and Melt show only their words.
- Every stage can be reached, if need be by scrolling the shelf, in any window from 568 by 320 or 320 by 568. On a small phone that's on its side, the shelf stands beside the sea.
- A dot is taken only on ice, and holds no line up. If the ice goes from under it, it gets a stalk.
- A saved stage opens with the ice that it was saved with. Changing its drawing, or trying another underside, works the ice out again from its strokes.
- A berg isn't saved again if a stage already has its ice and its stripes, and lies within 2° of it.
- A stage that finds no room on the device stays on the shelf until the page is closed, so that it can be downloaded. Saving it again is another try.
- When the berg is cut in two, the larger piece goes on. The other floats in front of it for a few seconds and fades, and they don't collide.
- A berg keeps its last 12 waterlines. Undo goes back 100 steps.

## The code

| In site/src | What's there |
|-|-|
| rules/ | Geometry, physics and the claims, with no vars or views. Start at scene.stet, sketch.stet, fitting.stet and verdict.stet |
| paint/ | What goes on the canvas |
| session, hand, viewpoint, album, keeper, commands | The state, and what changes it |
| app, picture, toolbar, gauges, shelf, help | The views |

It uses Stet's look, icons, undo, storage, dialog, toasts, tooltips and shortcuts. It leaves out extra/gestures and extra/zoomable, since a drag here draws, moves, rubs, pulls or melts from its first pixel and the camera frames the berg by itself. The album is a strip of pictures in the order they were saved, so it needs neither extra/data_table nor extra/sortable. The work in hand isn't in a `storage.slot`, since a slot follows other tabs and can't be removed to clear a full device.
