// A lamp and its ribbon, kept in step with the clock and with a person's hand.
import ./hand { Gesture, Hand, Notice }
import ./ribbon { Ribbon }
import ./rules/designs { Design }
import ./rules/lamp { Lamp, ticks_per_second }
import ./settings { Settings }

// A hidden tab gets no frames, and a slow machine gets few. Neither tries to catch up.
const most_ticks_per_frame = 5.0

// Something that a person has done.
pub type Input = start(Design) | gesture(Gesture)

pub type Workshop {
  pub readonly lamp: Lamp,
  pub readonly ribbon: Ribbon = Ribbon(),
  pub readonly hand: Hand = Hand(),
  ticks_owed: F64 = 0.0,
  seed: Int,
}

pub fn Workshop.new(design: Design, seed: Int) -> Workshop {
  var shop = Workshop { lamp: design.build(seed), seed }
  shop.weave()
  shop
}

// The lamp's age in ticks, with a fraction that lets the ribbon move smoothly between them.
pub fn Workshop.now(self) -> F64 { F64(@lamp.ticks) + @ticks_owed }

pub fn Workshop.apply(edit self, input: Input, chosen: Settings) -> Notice? {
  match input {
    :start(design) => {
      self = Workshop(design, @seed + 1)
      none
    }
    :gesture(gesture) => {
      notice = @hand.perform(gesture, edit @lamp, chosen)
      @weave()
      notice
    }
  }
}

pub fn Workshop.advance(edit self, seconds: F64, chosen: Settings) {
  @ticks_owed += min(seconds * chosen.pace.speed * ticks_per_second, most_ticks_per_frame)
  while @ticks_owed >= 1.0 {
    @ticks_owed -= 1.0
    @lamp.tick(chosen.power(), @hand.finger(chosen))
    @weave()
  }
}

fn Workshop.weave(edit self) { @ribbon.follow(@lamp.tree.origins, @lamp.blobs, @lamp.ticks) }
