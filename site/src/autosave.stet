// Saves the running lamp, for the page to reopen with. schedule.stet says when.
import browser
import page
import storage
import widgets/toasts
import ./backlog { News }
import ./files
import ./lamp_file
import ./layout { RunningLabel, running_key }
import ./locks
import ./rules/flaws { Flaw }
import ./schedule { Schedule, Standing }
import ./settings { Pace, Settings }
import ./turns { Occasion, Step, Turn, may_save }
import ./workshop { Recipe, Snapshot, Workshop }

data Job { label: RunningLabel, kept: Frozen<Snapshot> }

// A state of this tab's lamp that's known to be in storage.
data Safe { step: Step?, recipe: Recipe }

var schedule = Schedule()
var turn = Turn { tab: "", step: none }
var safe: Safe? = none
var waiting: Job? = none
var has_failed = false

pub live saved_recipe = @safe?.recipe

// Other tabs can tell from this lock that this one is open.
action stay_open() {
  skip if running

  await locks.alone(@turn.tab, () => await until false)
}

// The lamp and the pace that were left. It's none at a first visit, or if they can't be read.
// The page calls this once, before any save.
pub fn reopen() -> (Snapshot, Pace)? {
  @turn.tab = page.uuid()
  stay_open()
  match await Storage.get_file(running_key) {
    :found(file) => await open_saved(file) catch flaw {
      toasts.show("Your last lamp couldn't be opened. {flaw.text}", kind: :error, duration: 0s)
      none
    }
    :missing => none
    :failed(_) => {
      toasts.show("Your last lamp couldn't be looked for, since storage was refused.", kind: :error)
      none
    }
  }
}

fn open_saved(stored: File) -> (Snapshot, Pace) fails Flaw {
  (label, file) = await layout.read_running(stored)
  contents = await files.contents(file)

  // Even if the lamp is refused, this tab may then save Classic in its place.
  @turn.step = label.turn.step
  kept = lamp_file.load(contents)
  @safe = Safe { step: label.turn.step, recipe: Recipe(kept.lamp) }
  (Snapshot { ..kept, first_recipe: label.first_recipe }, label.pace)
}

// The page calls this at its first frame, and `save_if_due` at each one after that.
pub fn start(shop: Workshop, chosen: Settings, now: F64) {
  @schedule.start(standing_of(shop, chosen), now)
}

// If a save is under way, only the newest of those that come due meanwhile is made after it.
pub fn save_if_due(shop: Workshop, chosen: Settings, news: News, now: F64) {
  standing = standing_of(shop, chosen)
  occasion = @schedule.due(news, standing, now) else return
  @schedule.hand_over(occasion, standing, now)
  if news.has_step { @turn.step = Step { at: Clock.now(), tab: @turn.tab } }

  kept = shop.snapshot(chosen)
  label = RunningLabel { turn: @turn, pace: chosen.pace, first_recipe: kept.first_recipe }
  @waiting = Job { label, kept: Frozen.of(kept) }
  do_jobs()
}

fn standing_of(shop: Workshop, chosen: Settings) -> Standing {
  Standing { heat: chosen.heat, pace: chosen.pace, ticks: shop.lamp.ticks }
}

action do_jobs() {
  skip if running

  while @waiting.take() is some(job) {
    occasion = @schedule.begin_save()
    has_worked = await locks.alone(layout.saving_lock, () => await save_in_turn(job, occasion))
    @has_failed = has_worked != true
    if @has_failed { @schedule.owe(occasion) }
  }
}

// Returns false if storage has failed. It isn't a failure that it's another tab's turn.
fn save_in_turn(job: Job, occasion: Occasion) -> Bool {
  claim before files.store(_, _, _) { may_save returned true }

  // Only a step may overwrite what the browser can't read, since that may be good.
  stored = await stored_turn() catch _ {
    if occasion is :step { none } else { return false }
  }

  is_rival_open = stored is some(rival) and await locks.is_held(rival.tab)
  if not may_save(job.label.turn, occasion, stored, is_rival_open, Clock.now()) { return true }

  head = layout.running_head(job.label)
  if not await files.store(running_key, head, job.kept.value) { return false }

  @safe = Safe { step: job.label.turn.step, recipe: Recipe(job.kept.lamp) }
  true
}

// A lamp whose label is damaged is nobody's.
fn stored_turn() -> Turn? fails Flaw {
  match await Storage.get_file(running_key) {
    :found(file) => (await layout.read_running(file) catch :damaged { return none }).0.turn
    :missing => none
    :failed(_) => fail Flaw.unreadable
  }
}

live other_tabs = storage.watch(running_key, on.outside_change: see_if_replaced())

action see_if_replaced() {
  queue if running

  await locks.alone(layout.saving_lock, () => {
    stored = await stored_turn() catch _ { none }
    if stored?.step != @safe?.step { @safe = none }
  })
}

// It stays until it's dismissed, or a save has worked.
task tell_of_failure {
  run while @has_failed

  _ = await toasts.show_with_button(
    "Your lamp couldn't be saved, since storage is full or refused. You can still download it from the shelf.",
    "OK",
    kind: :error,
    duration: 0s,
  )
}
