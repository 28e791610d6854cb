// What a person has chosen in the toolbox.

pub table Pace | label: Str | speed: F64 {
  paused | "Pause" | 0.0
  slow | "Slow" | 1.0
  fast | "Fast" | 3.0
}

// `heat` is the heaters' power, in percent.
pub data Settings { heat: Int = 100, pace: Pace = :slow }

pub fn Settings.power(self) -> F64 { F64(@heat) / 100.0 }
