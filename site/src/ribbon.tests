import ./histories { Event, History }
import ./rules/pigments { Shade }

const history: List<Origin> = [
  :spoon(:rose, 30), :spoon(:gold, 60), :spoon(:jade, 100), :merger(0, 1), :split(3), :split(3),
]

fn blob(id: BlobId, x: F64, cells: Int = 100) -> Blob {
  Blob { id, cells, middle: grid.point(x, 50.0), mix: Shade.rose.dye }
}

// Two of three blobs merge at tick 200, and what they make splits at tick 400.
fn braid() -> Ribbon {
  var ribbon = Ribbon()
  aside = blob(2, 100.0)
  for tick in 0..200 {
    ribbon.follow(history[..3], [blob(0, 30.0), blob(1, 60.0), aside], tick)
  }

  for tick in 200..400 {
    ribbon.follow(history[..4], [blob(3, 45.0, 200), aside], tick)
  }

  for tick in 400..600 {
    ribbon.follow(history, [blob(4, 60.0, 160), blob(5, 30.0, 40), aside], tick)
  }

  ribbon
}

test "each strand starts where its parents end" {
  ribbon = braid()
  expect ribbon.strands.keys() == [0, 1, 2, 3, 4, 5]
  for _, strand in ribbon.strands {
    for parent in strand.origin.parents() {
      (end, start) = (ribbon.tip_of(parent), strand.stitches[0])
      expect (end.tick, end.across) == (start.tick, start.across)
    }
  }
}

test "living strands spread out in their blobs' order, and are as wide as they are" {
  [small, large, aside] = [5, 4, 2].map(id => braid().tip_of(id)) else panic("there are three")
  expect 0.2 < small.across < 0.3 and 0.45 < large.across < 0.55 and 0.7 < aside.across < 0.8
  expect 1.99 < large.width / small.width < 2.01
}

test "a lineage has ancestors, but no siblings or strangers" {
  expect braid().lineage(4) == Set.of([0, 1, 3, 4])
}

test "strands that ended long ago are dropped" {
  var ribbon = braid()
  ribbon.follow(history, [blob(2, 100.0), blob(4, 60.0), blob(5, 30.0)], kept_ticks + 300)
  expect ribbon.strands.keys() == [2, 3, 4, 5] and ribbon.lineage(4) == Set.of([3, 4])
}

test "a blob that lives for two hours has no more stitches than it had after one" {
  var ribbon = Ribbon(), sizes = List<Int>()
  hour = 60 * 60 * ticks_per_second
  for tick in 1..=2 * hour {
    ribbon.follow(history[..1], [blob(0, 30.0)], tick)
    if tick % hour == 0 { sizes.push(ribbon.strands.values()[0].stitches.size) }
  }

  expect sizes[1] == sizes[0]
}

test "a strand keeps its start and its last 35 minutes, and nothing else" (gaps: List<u8>) {
  var ribbon = Ribbon(), now = 0
  minute = 60 * ticks_per_second
  ribbon.follow(history[..1], [blob(0, 30.0)], now)
  var sewn = ribbon.strands.values()[0].stitches.map(stitch => stitch.tick)
  for gap in gaps {
    now += (1 + Int(gap) % 40) * minute
    ribbon.follow(history[..1], [blob(0, 30.0)], now)
    sewn.push(now)
    expect ribbon.strands.values()[0].stitches.map(stitch => stitch.tick)
      == sewn[..1] + sewn[1..].filter(tick => tick > now - 35 * minute)
  }
}

test "the last 35 minutes have every strand and mark that they ever had, and no older strand stays" (
  events: [(Event, u8, u8); 16],
) {
  var ribbon = Ribbon(), made_up = History {}, now = 0

  // Each strand as it was when its blob was last seen. Nothing is dropped from this.
  var sewn = Map<BlobId, Strand>()
  minute = 60 * ticks_per_second
  for (event, choice, gap) in events {
    seen = copy made_up.alive
    made_up.add(event, choice)
    History { origins, alive } = made_up
    for _ in 0..=gap % 12 {
      ribbon.follow(origins, alive.map(id => blob(id, 50.0)), now)
      for id in seen + alive {
        if not sewn.has(id) or alive.has(id) or ribbon.tip_of(id).tick == now {
          sewn[id] = ribbon.strands.get(id) else panic("it's new")
        }
      }

      bottom = now - 35 * minute
      expect ribbon.strands.keys()
        == sewn.keys().filter(id => sewn.get(id) is some(it) and it.tip().tick >= bottom)
      for id, strand in ribbon.strands {
        whole = sewn.get(id) else panic("the keys agree")
        expect strand.mark == whole.mark and strand.is_sound(now)
        expect strand.stitches[0] == whole.stitches[0] and strand.tip() == whole.tip()
        expect whole.stitches.all(it => it.tick <= bottom or strand.stitches.has(it))
      }

      now += minute
    }
  }
}
