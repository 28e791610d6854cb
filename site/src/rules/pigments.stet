// The three pigments that color the wax. They're counted in whole grains, so none is rounded away.

pub type Pigment = rose | gold | azure

pub const grains_per_cell = 6000

// Some grains of each pigment.
pub data Mix { rose: Int = 0, gold: Int = 0, azure: Int = 0 }

// The pigment in one cell of wax.
pub type Dye = Mix
  where it.rose >= 0
    and it.gold >= 0
    and it.azure >= 0
    and it.rose + it.gold + it.azure == grains_per_cell

pub fn Mix.grains(self, pigment: Pigment) -> Int {
  match pigment {
    :rose => @rose
    :gold => @gold
    :azure => @azure
  }
}

pub fn Mix.plus(self, other: Mix) -> Mix {
  Mix { rose: @rose + other.rose, gold: @gold + other.gold, azure: @azure + other.azure }
}

pub fn Mix.minus(self, other: Mix) -> Mix {
  Mix { rose: @rose - other.rose, gold: @gold - other.gold, azure: @azure - other.azure }
}

pub fn Mix.times(self, count: Int) -> Mix {
  Mix { rose: @rose * count, gold: @gold * count, azure: @azure * count }
}

pub fn Mix.covers(self, other: Mix) -> Bool {
  @rose >= other.rose and @gold >= other.gold and @azure >= other.azure
}

pub fn only(pigment: Pigment, grains: Int) -> Mix {
  match pigment {
    :rose => Mix { rose: grains }
    :gold => Mix { gold: grains }
    :azure => Mix { azure: grains }
  }
}

// The colors that wax can be spooned in, or painted.
pub table Shade | label: Str | dye: Dye {
  rose          | "Rose"     | Mix { rose: 6000 }
  ember         | "Ember"    | Mix { rose: 3000, gold: 3000 }
  gold          | "Gold"     | Mix { gold: 6000 }
  jade          | "Jade"     | Mix { gold: 3000, azure: 3000 }
  azure         | "Azure"    | Mix { azure: 6000 }
  violet        | "Violet"   | Mix { azure: 3000, rose: 3000 }
}
