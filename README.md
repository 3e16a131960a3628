# The Rest of the Iceberg

Draw only the tip, and the page invents a hidden underside that would really hold it up.

1. **Draw** above the water, in as many strokes as you like, or pick a sample. What you enclose turns to ice, and lines inside it stay as grooves.
2. **Find the rest.** Undersides are tried from deep and narrow to wide, until one floats your drawing upright. If none does, you watch it tip over. Try the flamingo.
3. **Push** it with a tap, or hold it and pull. The button with two arrows shows its weight and the water's lift.
4. **Melt** it with the warm brush until it rolls. Each waterline that it rested at stays as a stripe.
5. **Save** any stage. Stages stay in this browser, to open again or download as pictures.

Strokes, searches and melting can all be undone. It works with a mouse, a finger or the keyboard, and `?` lists the keys.

It's written in Stet, whose pages are experimental, and it has only been tried in Chromium.

    stet run --watch    # serves it at http://127.0.0.1:8080, and needs Node 22.15 or later
    stet test           # the page tests need Chromium
    stet prove
    stet release        # writes the site to site/dist

## The rules that it keeps

**Dots aside, the same strokes make the same ice, and none is added under a stroke that's held up.**
- Proved: a drawing's ice depends only on the lines that are in it now, and is exactly the same for any order of them that leaves the dots in theirs. Which of a stroke's lines are kept doesn't depend on what was drawn before, unless they're dots.
- Only tested: cutting a stroke into lines at the water, which strokes hold each other up, that nothing is added under those, where the props go, that the ice covers every line, and that a stage's drawing comes back the same.

**Fitting an underside never moves a point of the drawn tip.**
- Proved: every outline that's tried begins with exactly the tip's points, and has no other point above the water. Launching an outline doesn't change it or tilt it.
- Only tested: that the tip follows the strokes, and that an accepted berg stays at the height where it was drawn. The camera does pull back to show the underside.

**An underside is accepted only if it supports the weight and rights itself after a small tilt.**
- Proved: an underside is accepted exactly when it passes three checks, which are run on every one. It displaces the berg's weight at the drawn waterline, its lift is under its weight, and it's turned back from ¼°, 1°, 2°, 4° and 6° on both sides. The first two allow one part in a million.
- Only tested: the arithmetic inside those checks, against textbook formulas and a count of wet squares. Tilts between the ones listed are tested too, by letting generated bergs go and watching them come back.

**When none is found, the berg is shown honestly tipping over.**
- Proved: the search gives up only after all 13 of its shapes have been rejected, and a rejected berg is never launched as a success. Passing time never changes a berg's shape.
- Only tested: that the search succeeds for ordinary drawings, and that a rejected berg falls. It's nudged once, and then moves by the same physics as any other. So the rare near miss only leans, and the caption doesn't say that it went over.

**Melting and saving.**
- Proved: a bite of the brush leaves the berg with less ice or else leaves it alone, which is checked on every call, and it doesn't turn the berg. A stage holds the berg's exact outline and tilt, and opens with them unless it fails a check for damage.
- Only tested: that the brush takes just what's under it, the stripes, storage, the gestures, and all that's painted.

## What was decided

- The berg is a flat slice of evenly dense ice, nine tenths as heavy as seawater. Water runs through any hole that's melted in it.
- A deep, narrow berg can't hold up a tall tip, so most undersides are wide, with ledges that just reach the surface. The search stops at a width of six times the average depth, unless the tip's feet are further apart than that. "None is found" doesn't mean that none exists.
- What's drawn under the water is ignored. A space that's closed in by lines and the sea is ice, even between an animal's legs.
- Strokes hold each other up wherever they touch, cross or come within a fingertip. A gap at the end of a stroke is always closed, and one along its side is closed if something needs holding up.
- A stroke that stands alone has its ends dropped to the sea, and a loop in the sky gets a stalk. These props stop at the first standing line beneath them, and go away once another stroke does their job. A lone hill is still filled over whatever is under it, so one that's drawn half over an eave fills the sky beneath that eave too.
- **Where joined strokes reach the sea nowhere, the one that comes lowest is propped as if it stood alone,** and holds up the rest. The limit is that the lowest may not be the one that was meant: a hill drawn as two slopes is filled under only one, and a stick person in the air gets ice under one leg.
- Where just one of them reaches the sea, and its other end hangs back down, it's a hill and stays filled. If that end is its top, it's a leg or a post, and gets nothing.
- Props hold up a smaller drawing that has an end or a loop stuck into their ice, such as a leaf on a stalk. They don't hold a larger one, or a stroke that they only pass through, so a hill under a sun is still filled.
- A dot is taken only on ice, and holds no line up. If the ice goes from under it, it gets a stalk.
- A saved stage opens with the ice that it was saved with. Changing its drawing, or trying another underside, works the ice out again from its strokes.
- When the berg is cut in two, the larger piece goes on. The other floats in front of it for a few seconds and fades, and they don't collide.
- A berg keeps its last 12 waterlines. Only saved stages outlast a reload.

## The code

| In site/src | What's there |
|-|-|
| rules/ | Geometry, physics and the claims, with no vars or views. Start at sketch.stet, fitting.stet and verdict.stet |
| paint/ | What goes on the canvas |
| session, hand, viewpoint, album, commands, caption | The state, and what changes it |
| app, picture, toolbar, gauges, shelf, help | The views |

It uses Stet's look, icons, undo, storage, dialog, toasts, tooltips and shortcuts. It leaves out extra/gestures and extra/zoomable, since a drag here draws, pulls or melts from its first pixel and the camera frames the berg by itself. The album is a strip of pictures in the order they were saved, so it needs neither extra/data_table nor extra/sortable.
