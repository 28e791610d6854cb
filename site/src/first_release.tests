// How the page from before Paint saves its running lamp. A tab may still be running that page, so
// this is a copy of its types and its rule, which mustn't follow any change to today's.
import bytes { Bytes }
import crc

pub data Step { at: Moment, tab: Text }
data Turn { tab: Text, step: Step? }
type Pace = paused | slow | fast
type Pigment = rose | gold | azure
data Point { x: F64, y: F64 }
data Outline { corners: List<Point> = [], is_mirrored: Bool = true }
data Heater { at: Point, tint: Pigment? }
data Mix { rose: Int = 0, gold: Int = 0, azure: Int = 0 }
data Recipe { outline: Outline, heaters: List<Heater>, jars: Mix }
data Label is Bytes { turn: Turn, pace: Pace, first_recipe: Recipe }

pub type Occasion = time | opening | setting | step

// It's none if that page would take the label for damaged.
fn turn_in(stored: [u8]) -> Turn? {
  written = stored[8..8 + Int(try stored.le32(0))]
  if stored.le32(4) != crc.crc32(0, written) { return none }

  (try bytes.try_decode<Label>(written)).turn
}

// A page that has just loaded takes on the stored lamp's step, even if it refuses the lamp.
pub fn step_in(stored: [u8]) -> Step? { turn_in(stored)?.step }

// Whether a tab whose lamp last had this step saves over that of a tab which has closed.
pub fn saves_over(stored: [u8], mine: Step?, occasion: Occasion, now: Moment) -> Bool {
  rival = turn_in(stored) else return true

  // It takes a tab to be open if a lock of that name is held, and holds these two as it saves.
  is_heir = not ["old", "running"].has(rival.tab) and mine == rival.step
  match occasion {
    :time => false
    :opening => is_heir
    :setting => is_heir or rival.step is none
    :step => not (mine is some(step) and rival.step is some(other) and step.at < other.at <= now)
  }
}

// What it stores, for the lamp in this file.
pub fn stored(file: [u8], step: Step?) -> List<u8> {
  label = bytes.encode(Label {
    turn: Turn { tab: "old", step },
    pace: :paused,
    first_recipe: Recipe { outline: Outline {}, heaters: [], jars: Mix {} },
  })

  concat([u32(label.size).le_bytes(), crc.crc32(0, label).le_bytes(), label, file])
}
