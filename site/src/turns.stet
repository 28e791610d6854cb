// Tabs share one place for the lamp that the page reopens with. This says whose turn it is.

// Why a tab would save its lamp. Each of these can do all that those before it can. schedule.stet
// says when each comes.
pub type Occasion = time | opening | setting | keep | step

pub fn stronger(a: Occasion, b: Occasion) -> Occasion {
  if Int(a) > Int(b) { a } else { b }
}

// A step, an Undo or a Redo. A tab has a new id each time that it loads the page.
pub data Step { at: Moment, tab: Text }

// The tab that saved a lamp, or would, and the last step that the lamp had, perhaps in another tab.
pub data Turn { tab: Text, step: Step? }

// `is_rival_open` says whether the tab that saved the stored lamp is still open.
pub fn may_save(
  mine: Turn,
  occasion: Occasion,
  stored: Turn?,
  is_rival_open: Bool,
  now: Moment,
) -> Bool {
  spec rival_step = if stored is some(it) and it.tab != mine.tab { it.step } else { none }

  // Without a step, a tab never overwrites another's work, unless it has a copy and that tab has
  // gone.
  claim if result and occasion is not :step and rival_step is not none {
    mine.step == rival_step and not is_rival_open and occasion is not :time
  }

  // A step is saved unless another tab's has come after it, and a tab goes on saving its own lamp.
  claim if occasion is :step and mine.step is some(step) {
    result == not (rival_step is some(other) and step.at < other.at <= now)
  }

  claim if stored is none or stored?.tab == mine.tab { result }

  rival = stored else return true
  if rival.tab == mine.tab { return true }

  is_heir = not is_rival_open and mine.step == rival.step
  match occasion {
    :time => false
    :opening => is_heir
    :setting | :keep => is_heir or rival.step is none

    // A step that seems to be in the future was made before the clock was set back.
    :step =>
      not (mine.step is some(step) and rival.step is some(other) and step.at < other.at <= now)
  }
}
