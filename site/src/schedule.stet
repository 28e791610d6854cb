// When the running lamp is saved:
// - at once, after a step, a Keep, or a change of Heat or pace;
// - a second after the page opens;
// - ten seconds after the last try, if the lamp has run on since then or that try has failed.
// Whether it's then this tab's turn is for turns.stet to say.
import ./backlog { News }
import ./settings { Pace }
import ./turns { Occasion, stronger }

// After a reload, the first save waits until the page that was here before has surely closed.
const ms_before_first_save = 1000.0
const ms_between_saves = 10_000.0

// What's saved of a lamp and can change with no step or Keep.
pub data Standing { heat: Int, pace: Pace, ticks: Int }

// `last` is how the lamp stood when it was last handed over to be saved. `owed` is the strongest
// occasion whose save has yet to begin, or has failed.
pub type Schedule { last: Standing? = none, next_due: F64 = 0.0, owed: Occasion? = :opening }

// Nothing is due until it has been started.
pub fn Schedule.new() -> Schedule { Schedule {} }

// `now` is the time of a frame, in milliseconds, here and below.
pub fn Schedule.start(edit self, standing: Standing, now: F64) {
  @last = standing
  @next_due = now + ms_before_first_save
}

// Why the lamp should be saved in this frame, if it should.
pub fn Schedule.due(self, news: News, standing: Standing, now: F64) -> Occasion? {
  last = try @last
  if news.has_step { return Occasion.step }

  // A lamp that has been kept is no longer asked about, and a reload has to remember that.
  if news.was_kept { return Occasion.keep }
  if standing.heat != last.heat or standing.pace != last.pace { return Occasion.setting }
  if now < @next_due { return none }
  if @owed is not none { return @owed }
  if standing.ticks != last.ticks { Occasion.time } else { none }
}

pub fn Schedule.hand_over(edit self, occasion: Occasion, standing: Standing, now: F64) {
  @owe(occasion)
  @last = standing
  @next_due = now + ms_between_saves
}

// One save stands for all that were handed over before it began, and has their strongest occasion.
pub fn Schedule.begin_save(edit self) -> Occasion {
  @owed.take() else panic("a lamp is handed over before it's saved")
}

// A save that has failed is owed again.
pub fn Schedule.owe(edit self, occasion: Occasion) {
  @owed = stronger(@owed else occasion, occasion)
}
