// Runs the workshop, frame by frame. The views send it what a person does, and show its readout.
import browser
import widgets/toasts
import ./autosave
import ./backlog { Backlog }
import ./readouts { Readout }
import ./screen
import ./settings { Choice }
import ./workshop { Input, Snapshot, Workshop }

var waiting = Backlog()

pub live chosen = @waiting.chosen
pub var readout = Readout {}

pub fn pick(choice: Choice) { @waiting.choose(choice) }

// A tool isn't used on a lamp that can't be seen.
pub fn send(input: Input) {
  if screen.has_gpu == true or input is not :gesture(_) { @waiting.send(input) }
}

// No gesture is heard until a lost GPU is back, so a press has to end at once.
task watch_gpu { await screen.hold_gpu(on_loss: () => send(:gesture(:lose))) }

task play {
  var shop = await first_workshop(Random.below(1_000_000))
  var last_frame = await Window.next_frame()
  autosave.start(shop, @chosen, last_frame)
  wait_for_frames()
  loop {
    frame = await next_frame_or_hidden_input()
    now = frame else last_frame
    seconds = (now - replace(edit last_frame, now)) / 1000.0
    news = @waiting.catch_up(edit shop)
    for notice in news.notices { toasts.show(notice.text) }
    if frame is not none and screen.has_gpu == true {
      shop.advance(seconds, @chosen)
      screen.draw(shop, @chosen, seconds)
    }

    latest = Readout(shop, @chosen)
    if latest != @readout { @readout = latest }
    if @lamp_copy is :wanted { @lamp_copy = :made(Frozen.of(shop.snapshot(@chosen))) }
    autosave.save_if_due(shop, @chosen, news, now)
  }
}

fn first_workshop(seed: Int) -> Workshop {
  (left, pace) = await autosave.reopen() else return Workshop(:classic, seed)
  @waiting.set_first_dials(left.heat, pace)
  Workshop.reopen(left, seed)
}

// Only `play` has the workshop, so other code asks it for a copy.
type LampCopy = unwanted | wanted | made(Frozen<Snapshot>)

var lamp_copy = LampCopy.unwanted

// The running lamp, as it is at the next frame.
pub fn copy_of_lamp() -> Frozen<Snapshot> {
  @lamp_copy = :wanted
  await until @lamp_copy is :made(_)
  :made(snapshot) = @lamp_copy else panic("the frame has just made it")
  snapshot
}

// ## Frames

pub var is_hidden = not Window.is_visible()

task watch_visibility {
  document.on_visibilitychange(_ => @is_hidden = not Window.is_visible())
  await until false
}

// The time of a frame that hasn't been played yet.
var due_frame: F64? = none

action wait_for_frames() {
  skip if running

  loop { @due_frame = await Window.next_frame() }
}

// A hidden tab gets no frames, and what was done there still has to be saved. That gives none.
// It isn't a race, since one on every frame takes more and more memory.
fn next_frame_or_hidden_input() -> F64? {
  await until @due_frame is not none or (@is_hidden and not @waiting.is_empty())
  @due_frame.take()
}
