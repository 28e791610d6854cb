# Wax Lamp Workshop

A wax lamp that you design and then watch, drawn in the browser by WebGPU. Colored wax swells on its heaters, rises, pinches apart, cools against the glass and sinks. Blobs blend their colors when they join, and a ribbon beside the lamp braids the family tree of every split and merger.

    stet run    # serves it at http://127.0.0.1:8080, for a browser that has WebGPU

- **Glass** draws a new vessel in one stroke, mirrored or freehand. It holds all that the stroke goes round, and gets brass fittings to match. A vessel that would topple off its lowest parts gets one foot under its middle, which rises to meet its floor. In the mirror, a stroke is a loop if it comes back to within 12 cells of its start, and by then has also been within 12 cells of where it ends. So it may stop there, or run on over its own track, but not go off in a long tail. It's also a loop if it reaches more than 12 cells past the center line on both sides. A loop is closed straight from its end to its start. Any other stroke is one side of a vessel, and gets a level lid and floor.
- **Heater** places, moves and removes up to eight coils. A tinted coil gathers its own pigment from the wax on the others, even between blobs that don't touch, which keeps a lamp colorful. With plain coils, the colors only blend. Once a tinted coil is placed, the chosen tint moves on: rose, gold, azure, then rose again. Plain stays plain.
- **Spoon** adds wax in six colors, from three jars of pigment. **Scoop** cuts it, or puts it back. No tool leaves a crumb of under 24 cells, or counts one as a split.
- **Paint** turns the whole blob under the start of a press one color, which it shares with the Spoon. It's still the same blob, and moves as it would have. Its strand has the new color from then on. A press on liquid or glass says that there's no wax there, and one on a blob that's wholly that color already does nothing.
- Paint comes out of the jars, and the blob's old pigment goes back in them, since no pigment is ever made or lost. If the jars and the blob together have too little for all of it, none is painted, and the page says so. There's only 2,000 cells' worth of each pigment, so a blob of over 2,000 cells can't be rose, gold or azure.
- **Touch** pulls, warms or chills the wax. Point at a blob to pick out its ancestors on the ribbon.
- When the wax holds two or more pigments, and one has no coil of its tint, the caption says that the colors will blend, and names the missing tints. That takes the place of the hints of Touch and Spoon, and of no other caption.
- On the ribbon, a dot marks a spoonful, a diamond a split and a ring a merger. A mark that would land on another is set beside it. However far it's wound back, it has every strand and mark down to five minutes below its top. A lamp from an earlier release doesn't regain any that it dropped.
- You can also set the heat and the pace, see each cell's warmth, wind the ribbon back by up to half an hour, or start from one of five designs.
- With a keyboard, Tab to the lamp, move with the arrow keys, and hold Space to press.
- Presses and choices take effect in the order that they were made, however slowly the page draws.
- A press is cut short when its pointer leaves, its mouse moves with no button down, the page is hidden or the GPU is lost. What it changed stays, as one step, and an unfinished Glass stroke is dropped. The move that ends it does nothing to the lamp.

## Keeping a lamp

A *lamp* is its glass, heaters and Heat, each cell's wax, pigments and warmth, its own jars, a list of its paintings, its family tree and its ribbon. One that comes back has all of these as they were, with Look back at 0:00. No time has passed in it, but it may drift differently from then on.

**Undo and Redo** are buttons, and Ctrl or Cmd with Z and Shift+Z.
- A step is one whole press of Glass, Heater, Spoon, Scoop or Paint that changed the lamp, or replacing the lamp from a design, the shelf or a file. Touch, dials and time aren't steps.
- Undo brings back the lamp from just before the last step or Redo. For a press, that's the moment when it began. Redo brings back the lamp from just before that Undo.
- The last twenty steps are remembered until the page closes. A new step empties Redo. Neither works during a press.

**The page reopens** with the lamp and pace as they were left, or on Classic at a first visit.
- A step, Undo, Redo or change of Heat or pace is saved within a second, and a running lamp every ten seconds. A design with a full ribbon takes about 4 MB. A save takes longer as more blobs live through the whole half hour: about a second for 40, with a hitch that can be seen, and over three for 200. So does one of a very large tree: at least two seconds for the 850,000 splits of a month's running.
- Each tab runs its own lamp, and the page reopens with the one that last had a step, Undo or Redo. A tab that opens with a copy of it takes over the saving if the first has closed, as after a reload, or when its Heat or pace is next changed after that. Until any lamp has had a step, a change of Heat or pace is saved from any tab.
- That goes for tabs that still run an earlier release too. Such a page can't open a lamp that this one was running, but saves over it only after a later step of its own. Two limits remain. The page from before Paint lists newer lamps on its shelf as unreadable. It also saves over what a tab of the first release with Paint has saved, until this page has taken over the saving of that lamp.
- "Leave your lamp?" is asked only while a painting, or a change to the glass, the heaters or the amount of wax, is saved nowhere. A download doesn't count, since the page can't tell that it arrived.

**The shelf** holds twelve lamps, newest first, and all tabs share it.
- Keep puts a copy there, under a name of 1 to 30 characters once trimmed. It offers "Lamp N", with the lowest unused N. A name that's taken, ignoring case, asks before replacing that lamp, and the new one goes first. A thirteenth lamp is refused.
- Choosing a kept lamp runs a copy of it. Removing one asks first.
- While the browser has no GPU, a lamp stands still and the tools do nothing, but all of this works. When the GPU is back, the lamp runs on with its Undo, even if the tab was hidden meanwhile.
- The shelf also has buttons to download the running lamp as a file, and to open such a file.
- "Replace your lamp?" is asked before a design, a kept lamp or a file, if a blob was painted, or the glass, the heaters or the amount of wax changed, since the running lamp was started, kept or opened. A reload doesn't change that, and nor does painting the blob back.

**When something fails,** the lamp runs on.
- A file or a stored lamp that's damaged or impossible is refused whole, with a message. At startup Classic opens, and is saved in its place. On the shelf it's listed as unreadable, and takes up one of the twelve places, until it's removed.
- If storage is full or refused, the page says so, and earlier saves stay as they were. An automatic save is tried again every ten seconds, and its failure is told once, until one has worked.

## How it moves

The lamp is a grid of glass, liquid and wax. A cell of liquid at a blob's edge swaps with the wax next to it, again and again along a line, until it comes out on the far side. Thousands of such lines are tried in each tick. One is taken if the wax's lift and its pull on itself outweigh a little random drag.

Blobs have a skin that keeps them apart. A coil melts it, and so joins them, even when the heat is off.

## The rules that it keeps

The lamp's time passes in *ticks*, twenty to a second at the Slow pace.

The proofs are about what the lamp does when it's told to spoon, scoop, paint and so on. That a press tells it the right thing, with the right tool, color and place, is only tested. So is that it does the same with few frames as with many.

**The number of wax cells and the amount of each pigment never change.** The brief also has a person spoon wax in, so the jars are counted too.
- Proved: the lamp and its jars always hold 6,000 cells of wax between them, and a fixed amount of each pigment, whatever anyone does. No jar is overdrawn.
- Proved: the passing of time leaves the amounts inside the lamp exactly as they were. Only spooning, scooping and a new vessel change how much wax a lamp holds. Only those and painting change how much of each pigment it holds.
- Proved, of every tool but Touch: once a press has ended, the tool changes nothing until the next one. That Touch lets go too, and that the page always notices the end of a press, are only tested.
- Proved: wax moves only by swapping with the liquid beside it.

**Painting changes the color of the pressed blob, and of no other wax.**
- Proved: the start of a press of Paint changes no cell but those of the blob under it, and dragging changes nothing. That letting go paints nothing more is only tested.
- Proved: painting a blob gives every cell of it just the chosen color, unless they all have it already, or the jars and the blob together have too little of a pigment. In those cases, and on liquid or glass, the lamp stays exactly as it was.
- Only tested: Paint's messages, the strand's colors, and that a painting counts as a step and as a change.

**A painted lamp moves just as it would have unpainted.**
- Proved: painting leaves each cell in its place and its blob, and doesn't touch the glass, the heaters, the warmth, the tree, the lamp's age or the random numbers that are to come.
- Only tested: that color has no say in how wax moves after that.

**Wax is buoyant only above its turning temperature,** which is 40 °C. Cold wax is never buoyant, but it may be carried or pushed upward, by a finger or by warm wax. Wax moves a line of cells at a time. A line goes *with* its lift if it raises only warm wax and lowers only cold, and *against* its lift if it does the reverse.
- Proved: a cell's lift is upward if it's above that temperature, and only then.
- Proved: lift never helps a line that goes against it. Such a line moves only if the pull of the wax and of a finger favors it, or falls short by less than a small random jitter.
- Proved: lift never stops a line that goes with it. Such a line moves whenever it's tried and those pulls outweigh the drag and the jitter, unless the check for crumbs refuses it.
- Proved: wax takes its warmth along as it moves.
- Only tested: how strong the lift, the drag and the jitter are, that the wax's pull favors neither up nor down, the check for crumbs, and that whole blobs rise, hang and sink accordingly.
- Only tested: a line whose cells go partly with their lift and partly against it goes by the sum of their lifts. That's how warm wax can carry cold wax up.

**The family tree records a merger only when two separate blobs really touch.** Each cell of wax has a label that names its blob. At the end of each tick, and after a tool changes the wax, a census looks the labels over and adds to the tree. So the tree doesn't see a touch or a split that's over within one tick. A blob that's scooped away has no end in the tree, and its strand just stops.

A *body* is all the wax that's joined side to side, whichever blobs it belongs to. At a census, a blob splits only if its wax lies in two or more bodies, and it then has one piece for each. After that, the blobs and pieces in each body merge, two that touch at a time, so a body with wax from three blobs takes two mergers. A piece that has broken free takes no part in those. Each separate piece of a spoonful is a spoonful of its own.
- Proved: the labels stay true between censuses. A cell keeps its label as it moves or trades pigment, so in a tick each blob comes to the census with as many cells as it had. A tool only takes wax away, adds new blobs, or changes a blob's color.
- Proved: when a merger is recorded, two cells of wax share a side, they belong to different blobs, and those are the two that it names. Each of the two lies in one body at that moment. The new blob gets all of their wax, and no other.
- Proved: a blob that a census makes has wax from each of its ancestors that was there just before, and from no other blob.
- Proved: no tick or tool leaves two blobs touching, so they were separate until then. If any touch at a census, a merger is recorded.
- Proved: after every tick and tool, each blob is one connected piece, so no split that lasts until a census is missed.
- Proved: no split is made up. It has at least two pieces, each gets all of its parent's wax in one body, and no two of them are in the same blob when that tick or tool is over. A spoonful never causes one.
- Proved: each blob that a tick or a tool adds to the tree has wax when that's over, unless it has split or merged already.
- Proved: the tree is well formed. Parents come before their children, a blob ends only once, all wax belongs to a blob that hasn't ended, the counts of splits and mergers are right, and no tick or tool changes or loses what's recorded.
- Only tested, after every tick of four running lamps: that blobs which merge were close a tick earlier, and that the list of blobs that the page and the ribbon read has the right ones, with the right sizes.

**A lamp that comes back is the lamp that was put away.**
- Proved: however a lamp arrives, every rule above that's proved of a lamp at rest holds for it. It and its jars hold 6,000 cells and all the pigment, no blobs touch, each is one piece, and its tree is well formed and accounts for its wax. For a file or a stored lamp, that's because they're checked as it's opened. No check can tell whether the history in a file really happened.
- Proved: those checks never mend anything. If they accept a lamp, it has just the glass, heaters, cells, warmth, jars, age, paintings, tree and strands that they were given. Opening it from the shelf or a file makes that the running lamp.
- Proved: time and the tools never lose or rewrite any of a tree. Time leaves alone the lamps that Undo and Redo would bring back, and neither of those does anything during a press.
- Only tested: that the checks accept every real lamp, that a file's bytes read back as they were written, that a reload runs the lamp that was saved, that lamps from before Paint still open, that damage is noticed, what counts as a step, and which lamp Undo and Redo bring back. A kept lamp is bytes in storage, so running a copy can't reach it.

**Saving one lamp doesn't cost another.**
- Proved, of the rule for tabs: a tab with no step to save never overwrites a lamp that has had a step, unless it saved that itself, or has a copy of it and the tab that saved it has closed. A step may be saved unless another tab's came later. No automatic save is made unless this rule allows it.
- That rule doesn't protect a saved lamp that a tab takes for damaged. That a tab of an earlier release leaves this one's lamp alone is only tested, against a copy of the first release's types and rule.
- Proved, of the rule for the shelf: a lamp is added just when its name is free and there are fewer than twelve, and one is replaced only if it has that name and is the very one that was agreed to. A lamp is removed only after a yes.
- Only tested: that those rules are given the right facts, that the shelf does what its rule says and removes the lamp that was asked about, that tabs take turns at storage, how names are compared, when saves happen, and what a full storage does. Storage that's refused outright has only been tried by hand.

**The glass stays where it was drawn.** This isn't in the brief, but the code relies on it.
- Proved: a tick leaves the glass alone. A cell is glass just when the vessel's outline doesn't hold it, and the five cells along the grid's edge always are.
- Proved: spreading warmth and moving wax never look past that edge, or panic in any other way.
- Only tested: which cells an outline holds.

The proofs don't rule out a panic elsewhere, or show that a loop ends. Heating, cooling, blending, which cells a tool reaches, which wax is a crumb, that a spoonful enters the tree in no more pieces than it has, the tints and the captions, where the brass goes, the keys, the questions before a lamp is replaced or left, the shelf's pictures, the ribbon's layout and what it keeps, and losing the GPU are only tested. So is the picture: the page's tests look at pixels of the wax, glass, brass, coils, room and ribbon on a software GPU. It hasn't been tried on a real one.

    stet prove --thorough
    stet test --thorough --scripts    # takes some minutes, and needs Chromium

## The code

It's all in site/src.

- rules/ has the lamp, with no page or GPU in it. Start at lamp.stet, whose claims hold for every lamp. The amounts are kept in tank.stet, buoyancy in warmth.stet and flow.stet, and the tree in family.stet and census.stet. paths.stet says what "connected" means, bodies.stet and pieces.stet find what is, and audit.tests looks a running lamp over.
- workshop.stet joins a lamp to its ribbon (ribbon.stet) and to the pointer (hand.stet), and keeps the steps for Undo. backlog.stet gives it a person's presses and choices, in order.
- lamp_file.stet writes a lamp as bytes and reads it back, and files.stet puts those in the browser's storage. autosave.stet saves the running lamp by the rule in turns.stet, behind a cover that every release can read, and shelf.stet keeps lamps by the rules in shelving.stet. The folder saved/, at the top, records the types that are stored, and samples/ has a lamp that was stored before Paint, for the tests. first_release.tests copies how that page saves.
- drawing/ has the shaders. Start at stage.stet for the lamp, and braid.stet for the ribbon. portrait.stet draws the shelf's pictures, in SVG.
- app.stet, toolbox.stet and keeping.stet are the page, and session.stet runs it frame by frame.

The page uses Stet's look, icons, dialog, toasts, tooltips, shortcuts, the file button of uploads, and extra/undo. It leaves out extra/tree_view, since a merger has two parents, and extra/zoomable and extra/panes, since the lamp always fits its window and a drag belongs to the tool in hand. The tools are buttons and not tabs, because they change what the pointer does. The lamp's own keys don't use shortcuts, since they're held down and work only while it has the focus. It leaves out storage's slots and records too, since a lamp can take megabytes and has to be written in pieces, and Keep has to know that a save has worked before it shows.
