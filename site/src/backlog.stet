// What a person has done since the last frame, and what they have chosen in the toolbox.
import ./hand { Notice }
import ./settings { Choice, Pace, Settings, next_tint }
import ./turns { Occasion, stronger }
import ./workshop { Input, Workshop }

// What came of it all. The reason that it gives to save the lamp may be no more than time does.
pub data News { notices: List<Notice> = [], occasion: Occasion = :time }

pub type Backlog { pub readonly chosen: Settings = Settings {}, inputs: List<Input> = [] }

pub fn Backlog.new() -> Backlog { Backlog {} }

pub fn Backlog.is_empty(self) -> Bool { @inputs.is_empty() }

// For the lamp that the page opens with.
pub fn Backlog.set_first_dials(edit self, heat: Int, pace: Pace) {
  @chosen = Settings { ..@chosen, heat, pace }
}

pub fn Backlog.choose(edit self, choice: Choice) { @chosen.choose(choice) }

pub fn Backlog.send(edit self, take input: Input) { @inputs.push(input) }

pub fn Backlog.catch_up(edit self, edit shop: Workshop) -> News {
  var news = News {}
  for input in take replace(edit @inputs, []) { apply(edit shop, input, edit @chosen, edit news) }
  news
}

fn apply(edit shop: Workshop, input: Input, edit chosen: Settings, edit news: News) {
  heaters = shop.lamp.heaters.all.size
  outcome = shop.apply(input, chosen)
  if outcome.notice is some(notice) { news.notices.push(notice) }

  // A lamp arrives with its own Heat, and with its ribbon at the present.
  if outcome.heat is some(heat) { chosen = Settings { ..chosen, heat, seconds_back: 0 } }
  if input is :gesture(_) and shop.lamp.heaters.all.size > heaters {
    chosen.tint = chosen.tint.map(next_tint)
  }

  occasion: Occasion = if outcome.is_step {
    :step
  } else if input is :keep(_) {
    :setting
  } else {
    :time
  }

  news.occasion = stronger(news.occasion, occasion)
}
