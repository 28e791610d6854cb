// A small picture of a lamp, for the shelf. It's SVG, and is measured in cells.
import ../rules/grid { Point }
import ../rules/lamp { Lamp }
import ../rules/pigments { grains_per_cell }
import ../rules/tank { Cell }
import ./brass { Fitting }
import ./colors

// A color has a red, a green and a blue from 0 to 255.
pub data Patch { path: Text, color: List<Int> }

pub data Portrait { brass: List<Text>, liquid: Text, wax: List<Patch>, heaters: List<Point> }

// A cell's shares of rose and gold are rounded to this many steps, so that there are few patches.
const steps = 8

pub fn Portrait.new(lamp: Lamp) -> Portrait {
  cells = lamp.tank.cells
  Portrait {
    brass: brass.fittings(lamp.tank).map(silhouette),
    liquid: path_of(cells.map(cell => cell is not :glass)),
    wax: patches_of(cells.map(shares_of)),
    heaters: lamp.heaters.all.map(heater => heater.at),
  }
}

fn shares_of(cell: Cell) -> (Int, Int)? {
  :wax(wax) = cell else return none
  rose = share_of(wax.dye.rose)
  (rose, min(share_of(wax.dye.gold), steps - rose))
}

fn share_of(grains: Int) -> Int { (grains * steps + grains_per_cell / 2) / grains_per_cell }

fn patches_of(shares: [(Int, Int)?]) -> List<Patch> {
  Set.of(shares.filter_map(it => it)).keys().map(((rose, gold)) => {
    seen = colors.exposed(colors.of_shares(F32(rose) / steps, F32(gold) / steps) * 1.6).to_srgb()
    Patch {
      path: path_of(shares.map(it => it == (rose, gold))),
      color: [seen.r, seen.g, seen.b].map(amount => (amount * 255).to_int_clamped(0, 255)),
    }
  })
}

// A rectangle for each run of these cells along a row. None of them is at the grid's edge.
fn path_of(is_in: [Bool]) -> Text {
  var path = "", run = 0
  for at in 0..grid.area {
    if is_in[at] {
      run += 1
    } else if run > 0 {
      path.add("M{grid.column(at) - run} {grid.row(at)}h{run}v1h-{run}z")
      run = 0
    }
  }

  path
}

// It runs down one side of the brass, and back up the other.
fn silhouette(fitting: Fitting) -> Text {
  levels: [F32; _] = [0, 0.42, 1]
  edge = [(fitting.radius, fitting.joint - fitting.rise)] + levels.map(
    along => (fitting.radius_at(along), fitting.joint + (fitting.end - fitting.joint) * along)
  )
  left = edge.map(((radius, y)) => "{fitting.x - radius} {y}")
  right = edge.reversed().map(((radius, y)) => "{fitting.x + radius} {y}")
  "M{(left + right).join("L")}z"
}

// The paints that portraits share. A page needs them once.
pub view Paints() {
  <svg class="paints" aria-hidden="true">
    <linearGradient id="brass">
      <stop offset="0" stop-color="#4a2c14"/>
      <stop offset="0.28" stop-color="#f6d596"/>
      <stop offset="0.5" stop-color="#a9712f"/>
      <stop offset="1" stop-color="#3d2311"/>
    </linearGradient>
    <linearGradient id="liquid" x2="0" y2="1">
      <stop offset="0" stop-color="#0e1440"/>
      <stop offset="1" stop-color="#43256e"/>
    </linearGradient>
    // Rounds the cells' corners, lights the wax from above, and lets it glow.
    <filter id="wax" filterUnits="userSpaceOnUse" color-interpolation-filters="sRGB">
      <feGaussianBlur in="SourceGraphic" stdDeviation="0.6"/>
      <feColorMatrix values="1 0 0 0 0  0 1 0 0 0  0 0 1 0 0  0 0 0 3 -1" result="blobs"/>
      <feGaussianBlur stdDeviation="4" result="glow"/>
      <feOffset dx="-2" dy="-3"/>
      <feComposite in="blobs" operator="out"/>
      <feColorMatrix values="0.5 0 0 0 0  0 0.4 0 0 0  0 0 0.6 0 0  0 0 0 0.9 0" result="shade"/>
      <feMerge>
        <feMergeNode in="glow"/>
        <feMergeNode in="blobs"/>
        <feMergeNode in="shade"/>
      </feMerge>
    </filter>
  </svg>
}

pub view Picture(of: Portrait) {
  <svg class="portrait" viewBox="0 -12 128 200" preserveAspectRatio="xMidYMax" aria-hidden="true">
    for index, path in of.brass key index { <path d={path} fill="url(#brass)"/> }
    <path class="rim" d={of.liquid}/>
    <path class="liquid" d={of.liquid} fill="url(#liquid)"/>
    <g class="wax" filter="url(#wax)">
      for index, patch in of.wax key index {
        <path d={patch.path} fill="rgb({patch.color[0]} {patch.color[1]} {patch.color[2]})"/>
      }
    </g>
    for index, at in of.heaters key index { <ellipse cx={at.x} cy={at.y} rx="4.5" ry="1.8"/> }
  </svg>
}
