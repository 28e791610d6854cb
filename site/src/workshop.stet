// A lamp and its ribbon, kept in step with the clock and with a person's hand.
import ./hand { Gesture, Hand, Notice }
import ./ribbon { Ribbon, remembered_ticks }
import ./rules/blobs { Blob }
import ./rules/designs { Design }
import ./rules/heaters { Heater }
import ./rules/lamp { Lamp, ticks_per_second }
import ./rules/outline { Outline }
import ./rules/pigments { Mix }
import ./rules/tank { has_the_same_glass, holds_the_same }
import ./settings { Settings }

// A hidden tab gets no frames, and a slow machine gets few. Neither tries to catch up.
const most_ticks_per_frame = 5.0

// Something that a person has done.
pub type Input = start(Design) | gesture(Gesture)

// The parts of a lamp that the tools change, and time doesn't.
data Recipe { outline: Outline, heaters: List<Heater>, jars: Mix }

fn Recipe.new(lamp: Lamp) -> Recipe {
  Recipe { outline: lamp.outline, heaters: lamp.heaters.all, jars: lamp.tank.jars }
}

pub type Workshop {
  pub readonly lamp: Lamp,
  pub readonly ribbon: Ribbon = Ribbon(),
  pub readonly hand: Hand = Hand(),
  ticks_owed: F64 = 0.0,
  first_recipe: Recipe,
  seed: Int,
}

pub fn Workshop.new(design: Design, seed: Int) -> Workshop {
  built = design.build(seed)
  var shop = Workshop { first_recipe: Recipe(built), lamp: built, seed }
  shop.weave()
  shop
}

// Whether a person has made something here that no design would bring back.
pub fn Workshop.has_own_work(self) -> Bool { Recipe(@lamp) != @first_recipe }

pub fn Workshop.watched_blob(self, chosen: Settings) -> Blob? {
  if chosen.tool is not :touch { return none }

  id = try @lamp.cell_at(try @hand.at).blob()
  @lamp.blobs.first_where(blob => blob.id == id)
}

// How far the ribbon can be wound back.
pub fn Workshop.remembered_seconds(self) -> Int {
  min(@lamp.ticks, remembered_ticks) / ticks_per_second
}

// The tick that's at the top of the ribbon. Its fraction lets the ribbon move smoothly.
pub fn Workshop.top_of_ribbon(self, chosen: Settings) -> F64 {
  F64(@lamp.ticks - min(chosen.seconds_back, @remembered_seconds()) * ticks_per_second)
    + @ticks_owed
}

pub fn Workshop.apply(edit self, input: Input, chosen: Settings) -> Notice? {
  match input {
    :start(design) => {
      self = Workshop(design, @seed + 1)
      none
    }
    :gesture(gesture) => {
      notice = @hand.perform(gesture, edit @lamp, chosen)
      @weave()
      notice
    }
  }
}

pub fn Workshop.advance(edit self, seconds: F64, chosen: Settings) {
  // The passing of time keeps the wax, its pigments and the glass, whatever a finger is doing.
  claim holds_the_same(@lamp.tank, old @lamp.tank)
  claim has_the_same_glass(@lamp.tank, old @lamp.tank)

  @ticks_owed += min(seconds * chosen.pace.speed * ticks_per_second, most_ticks_per_frame)
  while @ticks_owed >= 1.0 {
    @ticks_owed -= 1.0
    @lamp.tick(chosen.power(), @hand.finger(chosen))
    @weave()
  }
}

fn Workshop.weave(edit self) { @ribbon.follow(@lamp.tree.origins, @lamp.blobs, @lamp.ticks) }
