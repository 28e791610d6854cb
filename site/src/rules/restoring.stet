// Taking a lamp apart to be put away, and the checks on one that's made again.
part of lamp

// With the origins in its tree, this is all that's needed to make a lamp again.
pub data Parts {
  outline: Outline,
  heaters: List<Heater>,
  cells: Cells,
  degrees: List<F64>,
  jars: Mix,
  ticks: Int,
  coats: List<Coat> = [],
}

pub fn Lamp.parts(self) -> Parts {
  Parts {
    outline: @outline,
    heaters: @heaters.all,
    cells: @tank.cells,
    degrees: @warmth.degrees,
    jars: @tank.jars,
    ticks: @ticks,
    coats: @coats,
  }
}

// The parts may have come from anywhere. They're refused if they're impossible, and never mended.
pub fn Lamp.restore(parts: Parts, origins: [Origin]) -> Lamp fails Flaw {
  claim if succeeds {
    identical(result.parts(), parts) and result.tree.origins == origins
  }

  (shape, cells) = (parts.outline, parts.cells)
  if not (0 <= parts.ticks <= most_ticks) { fail Flaw.damaged }
  if not shape.could_be_drawn() { fail Flaw.glass }
  if cells.count(cell => cell is not :glass) < fewest_vessel_cells { fail Flaw.glass }
  for at in 0..grid.area {
    if (cells[at] is :glass) == shape.holds(at) { fail Flaw.glass }
  }

  are_inside = parts.heaters.all(it => grid.place_at(it.at) is some(at) and cells[at] is not :glass)
  if not are_inside or parts.heaters.size > most_heaters { fail Flaw.heaters }

  warmth = Warmth.restore(parts.degrees) else fail Flaw.warmth
  var vessel = Tank.restore(cells, parts.jars) else fail Flaw.totals
  var tree = Family.restore(origins) else fail Flaw.tree
  if not tree.owns_all_wax(vessel) { fail Flaw.tree }
  if not parts.coats.all(coat => 0 <= coat.blob < origins.size) { fail Flaw.tree }
  if census.find_contact(vessel) is not none { fail Flaw.blobs_touch }

  // A lamp is put away between censuses, so another must find nothing to record.
  census.update(edit vessel, edit tree)
  if tree.origins != origins or vessel.cells != cells { fail Flaw.blob_in_pieces }

  Lamp {
    outline: shape,
    blobs: blobs.measure(vessel, warmth),
    tank: vessel,
    warmth,
    heaters: Heaters(parts.heaters),
    tree,
    ticks: parts.ticks,
    coats: parts.coats,
    rng: random.new(parts.ticks),
  }
}
