// A lamp and its ribbon, kept in step with the clock and with a person's hand.
import extra/undo { History }
import ./effects { Effect }
import ./hand { Gesture, Hand }
import ./ribbon { Ribbon, remembered_ticks }
import ./rules/blobs { Blob }
import ./rules/designs { Design }
import ./rules/heaters { Heater }
import ./rules/lamp { Coat, Lamp, ticks_per_second }
import ./rules/outline { Outline }
import ./rules/pigments { Mix }
import ./rules/tank { has_the_same_glass, holds_the_same }
import ./settings { Settings }

// A hidden tab gets no frames, and a slow machine gets few. Neither tries to catch up.
const most_ticks_per_frame = 5.0

const remembered_steps = 20

// Something that a person has done.
pub type Input = start(Design) | open(Snapshot) | gesture(Gesture) | undo | redo | keep(Recipe)

// What came of an input. Undo and Redo count as steps here, and a press is one only as it ends.
pub data Outcome { effect: Effect? = none, is_step: Bool = false }

// The parts of a lamp that the tools change, and time doesn't. The jars can't stand for the coats,
// since paint may take just the pigment that it gives back.
pub data Recipe { outline: Outline, heaters: List<Heater>, jars: Mix, coats: List<Coat> = [] }

pub fn Recipe.new(lamp: Lamp) -> Recipe {
  Recipe {
    outline: lamp.outline,
    heaters: lamp.heaters.all,
    jars: lamp.tank.jars,
    coats: lamp.coats,
  }
}

// A lamp as it was at one moment. `heat` is the Heat dial, and `first_recipe` is from when the lamp
// was started, kept or opened.
pub data Snapshot { lamp: Lamp, ribbon: Ribbon, heat: Int, first_recipe: Recipe }

// A press that may turn out to be a step. hand.stet says how it goes with the hand's grip.
data Press { before: Snapshot, has_poured: Bool = false }

pub type Workshop {
  pub readonly lamp: Lamp,
  pub readonly ribbon: Ribbon = Ribbon(),
  pub readonly hand: Hand = Hand(),
  pub readonly steps: History<Snapshot> = History.new(max_steps: remembered_steps),
  press: Press? = none,
  ticks_owed: F64 = 0.0,
  first_recipe: Recipe,
  seed: Int,
}

// Its seed is for the next design.
pub fn Workshop.reopen(take left: Snapshot, seed: Int) -> Workshop {
  Snapshot { lamp, ribbon, first_recipe, .. } = take left
  Workshop { lamp, ribbon, first_recipe, seed }
}

pub fn Workshop.new(design: Design, seed: Int) -> Workshop {
  built = design.build(seed)
  var shop = Workshop { first_recipe: Recipe(built), lamp: built, seed }
  shop.weave()
  shop
}

// Whether a person has changed the lamp since it was started, kept or opened.
pub fn Workshop.has_own_work(self) -> Bool { Recipe(@lamp) != @first_recipe }

pub fn Workshop.watched_blob(self, chosen: Settings) -> Blob? {
  if chosen.tool is not :touch { return none }

  id = try @lamp.cell_at(try @hand.at).blob()
  @lamp.blobs.first_where(blob => blob.id == id)
}

// How far the ribbon can be wound back.
pub fn Workshop.remembered_seconds(self) -> Int {
  min(@lamp.ticks, remembered_ticks) / ticks_per_second
}

// The tick that's at the top of the ribbon. Its fraction lets the ribbon move smoothly.
pub fn Workshop.top_of_ribbon(self, chosen: Settings) -> F64 {
  F64(@lamp.ticks - min(chosen.seconds_back, @remembered_seconds()) * ticks_per_second)
    + @ticks_owed
}

pub fn Workshop.snapshot(self, chosen: Settings) -> Snapshot {
  Snapshot { lamp: @lamp, ribbon: @ribbon, heat: chosen.heat, first_recipe: @first_recipe }
}

pub fn Workshop.apply(edit self, input: Input, chosen: Settings) -> Outcome {
  // A tool never loses or rewrites any of the tree.
  claim if input is :gesture(_) | :keep(_) { @lamp.tree.grew_from(old @lamp.tree) }

  // A lamp that's opened is just the one that was put away.
  claim if input is :open(kept) {
    identical(@lamp, kept.lamp)
      and identical(@ribbon, kept.ribbon)
      and result.effect == :brought_lamp(kept.heat)
  }

  // Neither Undo nor Redo works during a press.
  claim if input is :undo | :redo and old @hand.grip is not none { identical(self, old self) }

  match input {
    :start(design) => {
      @seed += 1
      @replace_lamp(Workshop(design, @seed).snapshot(chosen), chosen)
    }
    :open(snapshot) => @replace_lamp(snapshot, chosen)
    :gesture(gesture) => @perform(gesture, chosen)
    :keep(recipe) => {
      // A Keep takes a moment, so this may be another lamp by now.
      if recipe == Recipe(@lamp) { @first_recipe = recipe }
      Outcome { effect: :kept }
    }
    :undo | :redo => {
      if @hand.grip is not none { return Outcome {} }

      var shown = @snapshot(chosen)
      is_done = if input is :undo { @steps.undo(edit shown) } else { @steps.redo(edit shown) }
      if is_done { @bring_back(shown) } else { Outcome {} }
    }
  }
}

fn Workshop.replace_lamp(edit self, take next: Snapshot, chosen: Settings) -> Outcome {
  _ = @perform(:lose, chosen)
  @steps.record(@snapshot(chosen))
  @bring_back(next)
}

fn Workshop.bring_back(edit self, take snapshot: Snapshot) -> Outcome {
  Snapshot { lamp, ribbon, heat, first_recipe } = take snapshot
  @lamp = lamp
  @ribbon = ribbon
  @first_recipe = first_recipe
  @ticks_owed = 0.0
  Outcome { effect: :brought_lamp(heat), is_step: true }
}

fn Workshop.perform(edit self, gesture: Gesture, chosen: Settings) -> Outcome {
  // A touch needs no copy of the lamp, unless another tool is chosen while it's held.
  is_pressed = gesture is :press(_) or @hand.grip is not none
  if is_pressed and chosen.tool is not :touch and @press is none {
    @press = Press { before: @snapshot(chosen) }
  }

  effect = @hand.perform(gesture, edit @lamp, chosen)
  @weave()
  if edit @press is some(press) and effect == :poured { press.has_poured = true }
  Outcome { effect, is_step: @hand.grip is none and @end_press() }
}

// Returns whether it was a step.
fn Workshop.end_press(edit self) -> Bool {
  Press { before, has_poured } = @press.take() else return false

  // The recipe shows every change but one. If Scoop is chosen while the Spoon's press is held, the
  // spoonful can go back in the jars, and it's still in the tree and on the ribbon.
  is_step = has_poured or Recipe(@lamp) != Recipe(before.lamp)
  if is_step { @steps.record(before) }
  is_step
}

pub fn Workshop.advance(edit self, seconds: F64, chosen: Settings) {
  // The passing of time keeps the wax, its pigments and the glass, whatever a finger is doing.
  claim holds_the_same(@lamp.tank, old @lamp.tank)
  claim has_the_same_glass(@lamp.tank, old @lamp.tank)

  // It only adds to the tree, and leaves alone the lamps that Undo and Redo would bring back.
  claim @lamp.tree.grew_from(old @lamp.tree) and identical(@steps, old @steps)

  @ticks_owed += min(seconds * chosen.pace.speed * ticks_per_second, most_ticks_per_frame)
  while @ticks_owed >= 1.0 {
    @ticks_owed -= 1.0
    @lamp.tick(chosen.power(), @hand.finger(chosen))
    @weave()
  }
}

fn Workshop.weave(edit self) { @ribbon.follow(@lamp.tree.origins, @lamp.blobs, @lamp.ticks) }
