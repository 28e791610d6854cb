// The figures and words that the page shows.
import ./captions
import ./rules/pigments { Mix }
import ./settings { Settings }
import ./workshop { Recipe, Workshop }

// `own_work` is the lamp's recipe, if a person has changed it since it was started, kept or opened.
pub data Readout {
  blobs: Int = 0,
  splits: Int = 0,
  mergers: Int = 0,
  wax_cells: Int = 0,
  jars: Mix = Mix {},
  remembered_seconds: Int = 0,
  caption: Text = "",
  own_work: Recipe? = none,
  can_undo: Bool = false,
  can_redo: Bool = false,
}

pub fn Readout.new(shop: Workshop, chosen: Settings) -> Readout {
  lamp = shop.lamp
  Readout {
    blobs: lamp.blobs.size,
    splits: lamp.tree.splits,
    mergers: lamp.tree.mergers,
    wax_cells: lamp.tank.wax_count(),
    jars: lamp.tank.jars,
    remembered_seconds: shop.remembered_seconds(),
    caption: captions.caption(shop, chosen),
    own_work: if shop.has_own_work() { Recipe(lamp) } else { none },
    can_undo: shop.steps.can_undo(),
    can_redo: shop.steps.can_redo(),
  }
}
