// What a person has done and chosen since the last frame, in order.
import ./effects { Notice }
import ./settings { Choice, Pace, Settings, next_tint }
import ./workshop { Input, Workshop }

// What came of it all. Undo and Redo count as steps here.
pub data News { notices: List<Notice> = [], has_step: Bool = false, was_kept: Bool = false }

type Deed = choice(Choice) | input(Input)

// The toolbox shows a choice at once, in `chosen`. It reaches the lamp only in its turn, and
// `in_effect` has just those that have.
pub type Backlog {
  pub readonly chosen: Settings = Settings {},
  in_effect: Settings = Settings {},
  deeds: List<Deed> = [],
}

pub fn Backlog.new() -> Backlog { Backlog {} }

pub fn Backlog.is_empty(self) -> Bool { @deeds.is_empty() }

// For the lamp that the page opens with, which comes before anything that's waiting.
pub fn Backlog.set_first_dials(edit self, heat: Int, pace: Pace) {
  @chosen = Settings { ..@chosen, heat, pace }
  @in_effect = Settings { ..@in_effect, heat, pace }
}

pub fn Backlog.choose(edit self, choice: Choice) {
  @chosen.choose(choice)
  @deeds.push(:choice(choice))
}

pub fn Backlog.send(edit self, take input: Input) { @deeds.push(:input(input)) }

pub fn Backlog.catch_up(edit self, edit shop: Workshop) -> News {
  var news = News {}
  for deed in take replace(edit @deeds, []) {
    match deed {
      :choice(choice) => @in_effect.choose(choice)
      :input(input) => apply(edit shop, input, edit @in_effect, edit news)
    }
  }

  @chosen = @in_effect
  news
}

fn apply(edit shop: Workshop, input: Input, edit chosen: Settings, edit news: News) {
  outcome = shop.apply(input, chosen)
  if outcome.is_step { news.has_step = true }
  match outcome.effect {
    some(:refused(notice)) => news.notices.push(notice)
    some(:placed_heater) => chosen.tint = chosen.tint.map(next_tint)
    // A lamp arrives with its own Heat, and with its ribbon at the present.
    some(:brought_lamp(heat)) => chosen = Settings { ..chosen, heat, seconds_back: 0 }
    some(:kept) => news.was_kept = true
    some(:poured) | none => {}
  }
}
