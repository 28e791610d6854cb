// Runs the workshop and draws it on each frame. The views read what it's doing from here.
import browser
import gpu
import graphics
import router
import widgets/dialog
import widgets/toasts
import ./autosave
import ./backlog { Backlog }
import ./captions
import ./drawing/braid
import ./drawing/stage { Stage }
import ./rules/pigments { Mix }
import ./settings { Choice, Pace }
import ./turns { Occasion }
import ./workshop { Input, Recipe, Snapshot, Workshop }

// The figures and words that the page shows.
pub data Readout {
  blobs: Int = 0,
  splits: Int = 0,
  mergers: Int = 0,
  wax_cells: Int = 0,
  jars: Mix = Mix {},
  remembered_seconds: Int = 0,
  caption: Text = "",
  own_work: Recipe? = none,
  can_undo: Bool = false,
  can_redo: Bool = false,
}

pub var has_gpu: Bool? = none
pub var is_hidden = not Window.is_visible()
pub var readout = Readout {}

var lamp_canvas: HTMLCanvasElement? = none
var ribbon_canvas: HTMLCanvasElement? = none

// Only the scenery is on the GPU, so a lamp outlasts the loss of it.
var scenery: Stage? = none

var waiting = Backlog()

pub live chosen = @waiting.chosen

pub fn pick(choice: Choice) { @waiting.choose(choice) }

// A tool isn't used on a lamp that can't be seen.
pub fn send(input: Input) {
  if @has_gpu == true or input is not :gesture(_) { @waiting.send(input) }
}

// Returns false if the person would rather go on with their own.
pub fn replace_lamp(take input: Input) -> Bool {
  is_agreed = @readout.own_work is none
    or await dialog.confirm(
      "Replace your lamp?",
      detail: "You've changed it. Undo can bring it back for twenty steps, but not once you reload or leave the page.",
      accept: "Replace it",
      decline: "Keep mine",
      is_destructive: true,
    )
  if is_agreed { send(input) }
  is_agreed
}

var is_copy_wanted = false
var latest_copy: Frozen<Snapshot>? = none

// The running lamp, as it is at the next frame.
pub fn copy_of_lamp() -> Frozen<Snapshot> {
  @is_copy_wanted = true
  await until not @is_copy_wanted
  @latest_copy else panic("the frame has made one")
}

pub fn show_lamp_on(canvas: HTMLCanvasElement) { @lamp_canvas = canvas }

pub fn show_ribbon_on(canvas: HTMLCanvasElement) { @ribbon_canvas = canvas }

// A browser may take its GPU away, as after a long sleep, and then have none for a while.
task find_gpu {
  loop {
    @has_gpu = await gpu.start()
    if @has_gpu == true {
      await gpu.lost()
      @scenery = none

      // No gesture is heard until it's back, so a press has to end now.
      send(:gesture(:lose))
      @has_gpu = none
    }

    await sleep(2s)
  }
}

task watch_visibility {
  document.on_visibilitychange(_ => @is_hidden = not Window.is_visible())
  await until false
}

task guard_own_work {
  run while @readout.own_work is not none and @readout.own_work != autosave.saved_recipe

  await router.ask_before_leaving("Leave your lamp? It isn't saved.")
}

task play {
  var shop = await first_workshop(Random.below(1_000_000))
  var last_frame = await Window.next_frame()
  var last_save = LastSave(shop, last_frame + ms_before_first_save)
  wait_for_frames()
  loop {
    frame = await next_frame_or_hidden_input()
    now = frame else last_frame
    seconds = (now - replace(edit last_frame, now)) / 1000.0
    news = @waiting.catch_up(edit shop)
    for notice in news.notices { toasts.show(notice.text) }
    if frame is not none and @has_gpu == true {
      shop.advance(seconds, @chosen)
      draw(shop, seconds)
    }

    report(shop)
    if @is_copy_wanted {
      @latest_copy = Frozen.of(shop.snapshot(@chosen))
      @is_copy_wanted = false
    }

    if occasion_to_save(shop, news.occasion, last_save, now) is some(occasion) {
      autosave.save(shop.snapshot(@chosen), @chosen.pace, occasion)
      last_save = LastSave(shop, now + ms_between_saves)
    }
  }
}

// The time of a frame that hasn't been played yet.
var due_frame: F64? = none

action wait_for_frames() {
  skip if running

  loop { @due_frame = await Window.next_frame() }
}

// A hidden tab gets no frames, and what was done there still has to be saved. That gives none.
// It isn't a race, since one on every frame takes more and more memory.
fn next_frame_or_hidden_input() -> F64? {
  await until @due_frame is not none or (@is_hidden and not @waiting.is_empty())
  @due_frame.take()
}

fn first_workshop(seed: Int) -> Workshop {
  (left, pace) = await autosave.reopen() else return Workshop(:classic, seed)
  @waiting.set_first_dials(left.heat, pace)
  Workshop.reopen(left, seed)
}

// After a reload, the first save waits until the page that was here before has surely closed.
const ms_before_first_save = 1000.0
const ms_between_saves = 10_000.0

// How things stood when the lamp was last handed over to be saved, and when it's next due.
data LastSave { heat: Int, pace: Pace, ticks: Int, next_due: F64 }

fn LastSave.new(shop: Workshop, next_due: F64) -> LastSave {
  LastSave { heat: @chosen.heat, pace: @chosen.pace, ticks: shop.lamp.ticks, next_due }
}

fn occasion_to_save(shop: Workshop, done: Occasion, last: LastSave, now: F64) -> Occasion? {
  if done is not :time { return done }
  if @chosen.heat != last.heat or @chosen.pace != last.pace { return Occasion.setting }

  is_behind = shop.lamp.ticks != last.ticks or autosave.owed is not none
  if is_behind and now >= last.next_due { Occasion.time } else { none }
}

fn draw(shop: Workshop, seconds: F64) {
  if @scenery?.outline != shop.lamp.outline { @scenery = Stage(shop.lamp) }
  if @lamp_canvas is some(canvas) and @scenery is some(ready) {
    graphics.resize_to_display(canvas)
    ready.draw(canvas, shop, @chosen, F32(seconds))
  }

  if @ribbon_canvas is some(canvas) {
    graphics.resize_to_display(canvas)
    braid.draw(canvas, shop.ribbon, shop.top_of_ribbon(@chosen), shop.watched_blob(@chosen)?.id)
  }
}

fn report(shop: Workshop) {
  lamp = shop.lamp
  latest = Readout {
    blobs: lamp.blobs.size,
    splits: lamp.tree.splits,
    mergers: lamp.tree.mergers,
    wax_cells: lamp.tank.wax_count(),
    jars: lamp.tank.jars,
    remembered_seconds: shop.remembered_seconds(),
    caption: captions.caption(shop, @chosen),
    own_work: if shop.has_own_work() { Recipe(lamp) } else { none },
    can_undo: shop.steps.can_undo(),
    can_redo: shop.steps.can_redo(),
  }

  if latest != @readout { @readout = latest }
}
