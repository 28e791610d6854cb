# Wax Lamp Workshop

A wax lamp that you design and then watch, drawn in the browser by WebGPU. Colored wax swells on its heaters, rises, pinches apart, cools against the glass and sinks. Blobs blend their colors when they join, and a ribbon beside the lamp braids the family tree of every split and merger.

    stet run    # serves it at http://127.0.0.1:8080, for a browser that has WebGPU

- **Glass** draws a new vessel in one stroke, mirrored or freehand. It gets brass fittings to match.
- **Heater** places, moves and removes up to eight coils. A tinted coil gathers its own pigment from the wax on the others, which keeps a lamp colorful. With plain coils, the colors only blend.
- **Spoon** adds wax in six colors, from three jars of pigment. **Scoop** cuts it, or puts it back.
- **Touch** pulls, warms or chills the wax. Point at a blob to pick out its ancestors on the ribbon.
- You can also set the heat and the pace, see each cell's warmth, wind the ribbon back by up to half an hour, or start from one of five designs. Nothing is saved when the page is closed.

## How it moves

The lamp is a grid of glass, liquid and wax. A cell of liquid at a blob's edge swaps with the wax next to it, again and again along a line, until it comes out on the far side. Thousands of such lines are tried in each tick. One is taken if the wax's lift and its pull on itself outweigh a little random drag.

## The rules that it keeps

**The number of wax cells and the amount of each pigment never change.** The brief also has a person spoon wax in, so the jars are counted too.
- Proved: the lamp and its jars always hold 6,000 cells of wax between them, and a fixed amount of each pigment, whatever anyone does. No jar is overdrawn.
- Proved: the passing of time leaves the amounts inside the lamp exactly as they were.
- Checked on every swap: it's between wax and the liquid beside it.

**Wax is buoyant only above its turning temperature,** which is 40 °C.
- Proved: a cell's lift is upward if it's above that temperature, and only then. Lift never favors raising a line of wax that's all at or below it.
- Only tested: that whole blobs rise, hang and sink accordingly. Cold wax can still be carried up by the warm wax around it, or pulled by a finger.

**The family tree records a merger only when two separate blobs really touch.**
- Proved: when a merger is recorded, two cells of wax share a side, they belong to different blobs, and those are the two that it names.
- Proved: no tick or tool leaves two blobs touching, so they were separate until then. If any touch when the wax is looked over, at the end of each, a merger is recorded.
- Only tested, against a slow model: that each blob is one connected piece, so that no split is missed.

The proofs don't rule out a panic. Heating, cooling, blending, the tools and the ribbon's layout are only tested. So is the picture: the page's tests look at pixels of the wax, glass, brass, coils, room and ribbon on a software GPU. It hasn't been tried on a real one.

    stet prove --thorough
    stet test --thorough --scripts    # takes some minutes, and needs Chromium

## The code

It's all in site/src.

- rules/ has the lamp, with no page or GPU in it. Start at lamp.stet. The three rules are in tank.stet, warmth.stet and family.stet.
- workshop.stet joins a lamp to its ribbon (ribbon.stet) and to the pointer (hand.stet).
- drawing/ has the shaders. Start at stage.stet for the lamp, and braid.stet for the ribbon.
- app.stet and toolbox.stet are the page, and session.stet runs it frame by frame.

The page uses Stet's look, icons, toasts and tooltips. It leaves out extra/tree_view, since a merger has two parents, and extra/zoomable and extra/panes, since the lamp always fits its window and a drag belongs to the tool in hand. The tools are buttons and not tabs, because they change what the pointer does. There are no keyboard shortcuts or dialogs.
