// What a person has chosen in the toolbox.
import ./rules/finger { Touch }
import ./rules/pigments { Pigment, Shade }

pub table Tool | label: Str | hint: Str {
  touch        | "Touch"    | "Hold to pull, warm or chill the wax. Point at a blob to see its ancestors."
  glass        | "Glass"    | "Draw a new vessel in one stroke. With the mirror on, one side is enough."
  heater       | "Heater"   | "Press to place a heater. Drag one to move it, or tap it to remove it."
  spoon        | "Spoon"    | "Choose a color, and press in the liquid to add a spoonful."
  scoop        | "Scoop"    | "Drag through wax to cut it, or to put it back in the jars."
  paint        | "Paint"    | "Choose a color, and press a blob to paint it."
}

pub table Pace | label: Str | speed: F64 {
  paused       | "Pause"    | 0.0
  slow         | "Slow"     | 1.0
  fast         | "Fast"     | 3.0
}

pub const most_heat = 200

// `heat` is the heaters' power, in percent. `seconds_back` is how far the ribbon is wound back.
pub data Settings {
  tool: Tool = :touch,
  touch: Touch = :pull,
  shade: Shade = :rose,
  tint: Pigment? = :rose,
  is_mirrored: Bool = true,
  heat: Int = 100,
  pace: Pace = :slow,
  shows_warmth: Bool = false,
  seconds_back: Int = 0,
}

pub type Choice =
  | tool(Tool)
  | touch(Touch)
  | shade(Shade)
  | tint(Pigment?)
  | mirror(Bool)
  | heat(Int)
  | pace(Pace)
  | warmth(Bool)
  | look_back(Int)

// Choosing a color also picks up the spoon, unless Paint is in hand.
pub fn Settings.tool_for_shades(self) -> Tool {
  if @tool is :paint { :paint } else { :spoon }
}

pub fn Settings.choose(edit self, choice: Choice) {
  match choice {
    :tool(tool) => @tool = tool
    :touch(touch) => @touch = touch
    :shade(shade) => self = Settings { ..self, tool: @tool_for_shades(), shade }
    :tint(tint) => @tint = tint
    :mirror(is_on) => @is_mirrored = is_on
    :heat(heat) => @heat = heat
    :pace(pace) => @pace = pace
    :warmth(is_on) => @shows_warmth = is_on
    :look_back(seconds) => @seconds_back = seconds
  }
}

// Heaters that are placed as they come get each tint in turn, and so keep a lamp colorful.
pub table next_tint(tint: Pigment) -> Pigment {
  :rose  => :gold
  :gold  => :azure
  :azure => :rose
}

pub fn Settings.power(self) -> F64 { F64(@heat) / 100.0 }
