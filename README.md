# Wax Lamp Workshop

This is a wax lamp that you design and then watch, for anyone who likes a slow ornament. You draw its glass, place its heaters and spoon in colored wax. The wax swells on the heaters, rises, pinches apart, cools against the glass and sinks. Blobs blend their colors when they join, and a ribbon beside the lamp braids the family tree of every split and merger.

It's a web page with no server, written in Stet. To start it, run this in the project's folder, and open http://127.0.0.1:8080 in a browser that has WebGPU.

    stet run

## Your first lamp

At a first visit, the page opens on a ready-made lamp called Classic. Here's how to make one of your own.

1. Choose **Pause**, so that nothing moves while you work. Then choose **Empty jar**, under "Start a new lamp".
2. Choose **Heater**, and press inside the jar, just above the middle of its floor. A rose coil appears.
3. Choose **Spoon** and the color **Rose**, and press three times in a row just above the coil. Choose **Gold**, and make a second row above the first. If each spoonful has room to itself, the page now counts 6 blobs and 936 cells of wax, and the rose and gold jars each have 1,532 left. The caption says "The colors will blend, since no heater gathers gold."
4. Choose **Slow**. The wax sinks onto the coil and runs together. Within a minute some of it rises and pinches off, and the ribbon shows each merger and split.
5. Choose **Keep**, which offers the name "Lamp 1", and then **Put it on the shelf**.
6. Choose **Shelf**. Lamp 1 is there with its picture, and you can press it whenever you want that lamp back.

If a press goes wrong, **Undo** takes it back.

## What's proved, in brief

Stet's prover shows that these hold for every lamp, whatever is done to it.

- No wax or pigment is ever made or lost, counting what's in the jars.
- A cell of wax is buoyant only above 40 °C.
- The family tree records a merger only when two separate blobs touch, and a split only when a blob has come apart.
- Paint changes the color of one blob, and moves nothing.
- A lamp from a file or from storage has the right amounts and a well-formed tree, because it's checked as it's opened.

The rules for which tab may save, and for when a lamp on the shelf may be replaced, are proved too, but that the page gives them the right facts is only tested. So are most other things, such as that a press reaches the right tool, how whole blobs move, when saves happen, that a file reads back as it was written, the ribbon and the picture. [The full account](#whats-proved-and-whats-only-tested) comes after the rules and the [known limits](#known-limits).

## The rules

### The tools

- **Glass** draws a new vessel in one stroke, mirrored or freehand. The vessel holds all that the stroke goes round, and gets brass fittings to match. One that would topple off its lowest parts gets one foot under its middle, which rises to meet its floor.
- In the mirror, a stroke is a loop if it comes back to within 12 cells of its start, and by then has also been within 12 cells of where it ends. So it may stop there, or run on over its own track. It's also a loop if it reaches more than 12 cells past the center line on both sides. A loop is closed straight from its end to its start. Any other stroke is one side of a vessel, and gets a level lid and floor.
- **Heater** places, moves and removes up to eight coils. A tinted coil gathers its own pigment from the wax on the others, even between blobs that don't touch, which keeps a lamp colorful. With plain coils, the colors only blend. Once a tinted coil is placed, the chosen tint moves on from rose to gold, to azure, and then to rose again. Plain stays plain.
- **Spoon** adds wax in six colors, from three jars that hold 2,000 cells' worth of pigment each. **Scoop** cuts the wax, or puts it back. No tool leaves a crumb of under 24 cells, or counts one as a split.
- **Paint** gives the whole blob under the start of a press a *coat* of one color, which it shares with the Spoon. It's still the same blob, and moves as it would have. Its strand has the new color from then on. A press on liquid or glass says that there's no wax there, and one on a blob that's wholly that color already does nothing.
- Paint comes out of the jars, and the blob's old pigment goes back in them. If the jars and the blob together have too little for all of it, none is painted, and the page says so.
- **Touch** pulls, warms or chills the wax. Pointing at a blob with it picks out the blob's ancestors on the ribbon.
- You can also set the heat and the pace, see each cell's warmth, or start from one of five designs.

### Presses

- With a keyboard, Tab to the lamp, move with the arrow keys, and hold Space to press.
- Presses and choices take effect in the order that they were made, however slowly the page draws.
- A press is cut short when its pointer leaves or the browser takes it over, when its mouse moves with no button down, or when the focus leaves while Space is held. It's also cut short when the page is hidden, the GPU is lost or the lamp is replaced. What it changed stays, as one step, and an unfinished Glass stroke is dropped. The move that ends it does nothing to the lamp.

### The caption and the ribbon

- When the wax holds two or more pigments, and one has no coil of its tint, the caption says that the colors will blend, and names the missing tints. That takes the place of the hints of Touch and Spoon, and of no other caption.
- On the ribbon, a dot marks a spoonful, a diamond a split and a ring a merger. A mark that would land on another is set beside it.
- Look back winds the ribbon back by up to half an hour. However far it's wound back, it has every strand and mark down to five minutes below its top.

### How the wax moves

The lamp is a grid of glass, liquid and wax, and its time passes in *ticks*, twenty to a second at the Slow pace. A cell of liquid at a blob's edge swaps with the wax next to it, again and again along a line, until it comes out on the far side. Thousands of such lines are tried in each tick. One is taken if the wax's lift and its pull on itself outweigh a little random drag.

Blobs have a skin that keeps them apart. A coil melts it, and so joins them, even when the heat is off.

### Undo and Redo

A *lamp* is its glass, heaters and Heat, each cell's wax, pigments and warmth, its own jars, a list of its coats, its family tree and its ribbon. One that comes back, by Undo or in any other way, has all of these as they were, with Look back at 0:00. No time has passed in it, but it may drift differently from then on.

- Undo and Redo are buttons, and also Ctrl or Cmd with Z and Shift+Z. Neither works during a press.
- A *step* is one whole press of Glass, Heater, Spoon, Scoop or Paint that changed the lamp, or replacing the lamp from a design, the shelf or a file. Touch, dials and time aren't steps.
- Undo brings back the lamp from just before the last step or Redo. For a press, that's the moment when it began. Redo brings back the lamp from just before that Undo.
- The last twenty steps are remembered until the page closes. A new step empties Redo.

### Saving and reopening

- The page reopens with the lamp and the pace as they were left.
- A step, Undo, Redo or change of Heat or pace is saved within a second, and a running lamp every ten seconds. A design with a full ribbon takes about 4 MB.
- Each tab runs its own lamp, and the page reopens with the one that last had a step, Undo or Redo. A tab that opens with a copy of it takes over the saving if the first has closed, as after a reload, or when its Heat or pace is next changed after that. Until any lamp has had a step, a change of Heat or pace is saved from any tab.
- That goes for tabs that still run an earlier release too, which save over this page's lamp only after a later step of their own.
- Whatever an earlier release saved, kept or downloaded still opens.

### The shelf

- The shelf holds twelve lamps, newest first, and all tabs share it. A thirteenth lamp is refused.
- Keep puts a copy there, under a name of 1 to 30 characters once trimmed. It offers "Lamp N", with the lowest unused N. If the name is taken, ignoring case, the page asks before replacing that lamp, and the new one goes first.
- Choosing a kept lamp runs a copy of it. Removing one asks first.
- The shelf also has buttons to download the running lamp as a file, and to open such a file.

### What the page asks

A lamp is *changed* when a blob is painted, or when its glass, its heaters or its amount of wax changes.

- "Replace your lamp?" is asked before a design, a kept lamp or a file, if the running lamp has been changed since it was started, kept or opened. A reload makes no difference to that, and nor does painting a blob back.
- "Leave your lamp?" is asked only while such a change is saved nowhere. A download doesn't count, since the page can't tell that it arrived.

### When something fails

- A file or a stored lamp that's damaged or impossible is refused whole, with a message, and the lamp runs on. At startup Classic opens, and is saved in its place. On the shelf it's listed as unreadable, and takes up one of the twelve places, until it's removed.
- If storage is full or refused, the page says so, the lamp runs on, and earlier saves stay as they were. An automatic save is tried again every ten seconds, and its failure is told once, until one has worked.
- While the browser has no GPU, a lamp stands still and the tools do nothing, but Undo, saving and the shelf all work. When the GPU is back, the lamp runs on with its Undo, even if the tab was hidden meanwhile.

## Known limits

**The tools and the ribbon**
- Paint often refuses a large blob, for want of pigment. One of over 2,000 cells can never be rose, gold or azure, though the message suggests scooping some back.
- In the mirror, a loop that goes off in a long tail isn't taken as a loop, so it gets a lid and a floor.
- The keys keep a place of their own, which starts at the middle of the board. So Space presses there, and not where the mouse has put the ring.
- A blob that was merged during a pause doesn't show its paint on the ribbon, since its strand has no length yet.
- A lamp from an earlier release doesn't regain any strands that its ribbon dropped.

**Replacing and keeping a lamp**
- A design that's chosen in the same frame as a lamp's first change isn't asked about. Undo brings that lamp back.
- A lamp that was kept and then removed from the shelf is replaced without a question, though it may be the only copy. Undo brings that back too.
- A name can look blank, since the shelf accepts one that's only a zero-width space. An emoji that's made of several characters counts as all of them, so five family emoji are refused as too long.

**Saving**
- A save takes longer as more blobs live through the whole half hour. It takes about a second for 40, with a hitch that can be seen, and over three for 200.
- A very large tree is slow to save too. The 850,000 splits of a month's running take at least two seconds.
- The page from before Paint, and the first release with Paint, can't open a lamp that this page was running. They say so if they're loaded afresh, as from a cache.
- The page from before Paint lists newer lamps on its shelf as unreadable. It also saves over what a tab of the first release with Paint has saved, until this page has taken over the saving of that lamp.

**The page**
- Where scrollbars take up room, the toolbox can keep one that it doesn't need after the window grows in one jump, as from 1100 by 650 to 1100 by 680. Its title then wraps, and its last designs are cut off until you scroll.
- The page has been tried only in Chromium, on a software GPU.

## What's proved, and what's only tested

The proofs are about what the lamp does when it's told to spoon, scoop, paint and so on. That a press tells it the right thing, with the right tool, color and place, is only tested. So is that it does the same with few frames as with many.

**The number of wax cells and the amount of each pigment never change.** The brief also has a person spoon wax in, so the jars are counted too.
- Proved: the lamp and its jars always hold 6,000 cells of wax between them, and a fixed amount of each pigment, whatever anyone does. No jar is overdrawn.
- Proved: the passing of time leaves the amounts inside the lamp exactly as they were. Only spooning, scooping and a new vessel change how much wax a lamp holds. Only those and Paint change how much of each pigment it holds.
- Proved, of every tool but Touch: once a press has ended, the tool changes nothing until the next one. That Touch lets go too, and that the page always notices the end of a press, are only tested.
- Proved: wax moves only by swapping with the liquid beside it.

**Paint changes the color of the pressed blob, and of no other wax.**
- Proved: the start of a press of Paint changes no cell but those of the blob under it, and dragging changes nothing. That letting go paints nothing more is only tested.
- Proved: painting a blob gives every cell of it just the chosen color, unless they all have it already, or the jars and the blob together have too little of a pigment. In those cases, and on liquid or glass, the lamp stays exactly as it was.
- Only tested: Paint's messages, the strand's colors, and that a coat counts as a step and as a change.

**A painted lamp moves just as it would have unpainted.**
- Proved: painting leaves each cell in its place and its blob, and doesn't touch the glass, the heaters, the warmth, the tree, the lamp's age or the random numbers that are to come.
- Only tested: that color has no say in how wax moves after that.

**Wax is buoyant only above its turning temperature,** which is 40 °C. Cold wax is never buoyant, but it may be carried or pushed upward, by a finger or by warm wax. Wax moves a line of cells at a time. A line goes *with* its lift if it raises only warm wax and lowers only cold, and *against* its lift if it does the reverse.
- Proved: a cell's lift is upward if it's above that temperature, and only then.
- Proved: lift never helps a line that goes against it. Such a line moves only if the pull of the wax and of a finger favors it, or falls short by less than a small random jitter.
- Proved: lift never stops a line that goes with it. Such a line moves whenever it's tried and those pulls outweigh the drag and the jitter, unless the check for crumbs refuses it.
- Proved: wax takes its warmth along as it moves.
- Only tested: how strong the lift, the drag and the jitter are, that the wax's pull favors neither up nor down, the check for crumbs, and that whole blobs rise, hang and sink accordingly.
- Only tested: a line whose cells go partly with their lift and partly against it goes by the sum of their lifts. That's how warm wax can carry cold wax up.

**The family tree records a merger only when two separate blobs really touch.** Each cell of wax has a label that names its blob. At the end of each tick, and after a tool changes the wax, a census looks the labels over and adds to the tree. So the tree doesn't see a touch or a split that's over within one tick. A blob that's scooped away has no end in the tree, and its strand just stops.

A *body* is all the wax that's joined side to side, whichever blobs it belongs to. At a census, a blob splits only if its wax lies in two or more bodies, and it then has one piece for each. After that, the blobs and pieces in each body merge, two that touch at a time, so a body with wax from three blobs takes two mergers. A piece that has broken free takes no part in those. Each separate piece of a spoonful is a spoonful of its own.
- Proved: the labels stay true between censuses. A cell keeps its label as it moves or trades pigment, so in a tick each blob comes to the census with as many cells as it had. A tool only takes wax away, adds new blobs, or changes a blob's color.
- Proved: when a merger is recorded, two cells of wax share a side, they belong to different blobs, and those are the two that it names. Each of the two lies in one body at that moment. The new blob gets all of their wax, and no other.
- Proved: a blob that a census makes has wax from each of its ancestors that was there just before, and from no other blob.
- Proved: no tick or tool leaves two blobs touching, so they were separate until then. If any touch at a census, a merger is recorded.
- Proved: after every tick and tool, each blob is one connected piece, so no split that lasts until a census is missed.
- Proved: no split is made up. It has at least two pieces, each gets all of its parent's wax in one body, and no two of them are in the same blob when that tick or tool is over. A spoonful never causes one.
- Proved: each blob that a tick or a tool adds to the tree has wax when that's over, unless it has split or merged already.
- Proved: the tree is well formed. Parents come before their children, a blob ends only once, all wax belongs to a blob that hasn't ended, the counts of splits and mergers are right, and no tick or tool changes or loses what's recorded.
- Only tested, after every tick of four running lamps: that blobs which merge were close a tick earlier, and that the list of blobs that the page and the ribbon read has the right ones, with the right sizes.

**A lamp that comes back is the lamp that was put away.**
- Proved: however a lamp arrives, every rule above that's proved of a lamp at rest holds for it. It and its jars hold 6,000 cells and all the pigment, no blobs touch, each is one piece, and its tree is well formed and accounts for its wax. For a file or a stored lamp, that's because they're checked as it's opened. No check can tell whether the history in a file really happened.
- Proved: those checks never mend anything. If they accept a lamp, it has just the glass, heaters, cells, warmth, jars, age, coats, tree and strands that they were given. Opening it from the shelf or a file makes that the running lamp.
- Proved: time and the tools never lose or rewrite any of a tree. Time leaves alone the lamps that Undo and Redo would bring back, and neither of those does anything during a press.
- Only tested: that the checks accept every real lamp, that a file's bytes read back as they were written, that a reload runs the lamp that was saved, that lamps from earlier releases still open, that damage is noticed, what counts as a step, and which lamp Undo and Redo bring back. A kept lamp is bytes in storage, so running a copy can't reach it.

**Saving one lamp doesn't cost another.**
- Proved, of the rule for tabs: a tab with no step to save never overwrites a lamp that has had a step, unless it saved that itself, or has a copy of it and the tab that saved it has closed. A step may be saved unless another tab's came later. No automatic save is made unless this rule allows it.
- That rule doesn't protect a saved lamp that a tab takes for damaged. That a tab of an earlier release leaves this one's lamp alone is only tested, against a copy of the types and the rule of the page from before Paint.
- Proved, of the rule for the shelf: a lamp is added just when its name is free and there are fewer than twelve, and one is replaced only if it has that name and is the very one that was agreed to. A lamp is removed only after a yes.
- Only tested: that those rules are given the right facts, that the shelf does what its rule says and removes the lamp that was asked about, that tabs take turns at storage, how names are compared, when saves happen, and what a full storage does. Storage that's refused outright has only been tried by hand.

**The glass stays where it was drawn.** This isn't in the brief, but the code relies on it.
- Proved: a tick leaves the glass alone. A cell is glass just when the vessel's outline doesn't hold it, and the five cells along the grid's edge always are.
- Proved: spreading warmth and moving wax never look past that edge, or panic in any other way.
- Only tested: which cells an outline holds.

The proofs don't rule out a panic elsewhere, or show that a loop ends. Heating, cooling, blending, which cells a tool reaches, which wax is a crumb, that a spoonful enters the tree in no more pieces than it has, the tints and the captions, where the brass goes, the keys, the questions before a lamp is replaced or left, the shelf's pictures, the ribbon's layout and what it keeps, and losing the GPU are only tested. So is the picture: the page's tests look at pixels of the wax, glass, brass, coils, room and ribbon on a software GPU.

These two commands check all of it.

    stet prove --thorough
    stet test --thorough --scripts    # takes about twenty minutes, and needs Chromium

## The code

It's all in site/src.

- **The lamp** is in rules/, with no page or GPU in it. Start at lamp.stet, which has the claims that hold for every lamp, its tick and its tools. pouring.stet and crumbs.stet do the tools' detailed work, and restoring.stet checks a lamp that comes back. The amounts are kept in tank.stet, buoyancy in warmth.stet and flow.stet, and the tree in family.stet and census.stet. paths.stet says what "connected" means, and bodies.stet and pieces.stet find what is.
- **The workshop,** in workshop.stet, joins a lamp to its ribbon (ribbon.stet) and to the pointer (hand.stet), and keeps the steps for Undo. hand.stet also says how a press is followed, and what cuts one short. backlog.stet gives the workshop a person's presses and choices in order, and acts on the effects that they report (effects.stet).
- **The page** is app.stet, toolbox.stet and shelf_dialogs.stet. session.stet runs the workshop frame by frame, screen.stet finds the GPU and draws, readouts.stet works out the figures, and questions.stet asks before a lamp is replaced or left.
- **Storage** is laid out in layout.stet, which also says which release wrote which form. lamp_file.stet writes a lamp as bytes and reads it back, files.stet makes those into the browser's files, and locks.stet lets tabs take turns. autosave.stet saves the running lamp when schedule.stet says that it's due and turns.stet says that it may. shelf.stet keeps lamps by the rules in shelving.stet. The folder saved/, at the top, records the types that are stored.
- **The picture** is in drawing/, which has the shaders. Start at stage.stet for the lamp, and braid.stet for the ribbon. portrait.stet draws the shelf's pictures, in SVG.

A module's tests are beside it, in the .tests file of the same name. Those that go through the whole page are named for their subject: tools, presses, keys, undo, picture, releases, and readme, which makes the first lamp above. Their shared helpers are in these files.

- viewer.tests uses the page as a person would, cases.tests makes presses and lamps with no page, and rules/fixtures.tests has small tanks and lamps.
- histories.tests makes up family trees, and samples.tests reads what earlier releases really stored, from samples/.
- rules/audit.tests looks a running lamp over, and first_release.tests copies how the page from before Paint saves. Like the spec functions and the tests' plain models, these two must stay separate from the code that they check.

The page uses Stet's look, icons, dialog, toasts, tooltips, shortcuts, the file button of uploads, and extra/undo. It leaves out extra/tree_view, since a merger has two parents, and extra/zoomable and extra/panes, since the lamp always fits its window and a drag belongs to the tool in hand. The tools are buttons and not tabs, because they change what the pointer does. The lamp's own keys don't use shortcuts, since they're held down and work only while it has the focus. It leaves out storage's slots and records too, since a lamp can take megabytes and has to be written in pieces, and Keep has to know that a save has worked before it shows.
