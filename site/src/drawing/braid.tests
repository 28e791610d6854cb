import ../histories { Event, History }
import ../rules/blobs { Blob }
import ../rules/family { Origin }
import ../rules/grid
import ../rules/pigments { Shade }

fn blobs_of(ids: [BlobId]) -> List<Blob> {
  ids.map(id => Blob { id, cells: 300, middle: grid.point(64.0, 50.0), mix: Shade.rose.dye })
}

// The marks that are drawn. The pieces of one split all draw the same one.
fn marks_on(ribbon: Ribbon, now: Int) -> List<Knot> {
  var marks = List<Knot>()
  for knot in Needlework(ribbon, F64(now), 10_000, none).knots {
    if not marks.has(knot) { marks.push(knot) }
  }

  marks
}

// A diamond and a ring, with their dark edges, reach 2.4 and 2.1 from their middles.
fn are_apart(marks: [Knot]) -> Bool {
  marks.all(mark => marks.count(other => (other.at - mark.at).length() < 4.5) == 1)
}

test "a merger that undoes a split within half a second is marked beside it" {
  origins: List<Origin> = [:spoon(:rose, 64), :split(0), :split(0), :merger(1, 2)]
  var ribbon = Ribbon()
  merged = 200 + each(1, 5, 10)
  for tick in 0..200 { ribbon.follow(origins[..1], blobs_of([0]), tick) }
  for tick in 200..merged { ribbon.follow(origins[..3], blobs_of([1, 2]), tick) }
  ribbon.follow(origins, blobs_of([3]), merged)

  marks = marks_on(ribbon, merged)
  expect marks.map(knot => knot.mark) == [:dot, :diamond, :ring] and are_apart(marks)
  expect (marks[2].at - marks[1].at).length() < 6
}

test "more marks at one moment than fit across the ribbon are all still shown" {
  var ribbon = Ribbon()
  ribbon.follow(List.filled(60, Origin.spoon(:rose, 64)), [], 0)
  expect marks_on(ribbon, 0).size == 60 and are_apart(marks_on(ribbon, 0))
}

test "the newest length of a strand is drawn last, so a blob's new color shows at once" {
  origins: List<Origin> = [:spoon(:rose, 64)]
  var ribbon = Ribbon()
  for tick in 0..=21 { ribbon.follow(origins, blobs_of([0]), tick) }
  ribbon.follow(origins, blobs_of([0]).map(blob => Blob { ..blob, mix: Shade.jade.dye }), 21)

  threads = Needlework(ribbon, 21.0, 10_000, none).threads
  expect threads.map(thread => thread.color)
    == (List.filled(20, Shade.rose) + [Shade.jade]).map(shade => colors.of_mix(shade.dye))
}

// A scoop leaves no mark.
type MarkedEvent = Event where it is not :scoop

test "however fast things happen, each has a mark of its own on the ribbon, which stays put" (
  events: [(MarkedEvent, u8, u8); 24],
) {
  set_time_limit(5m)
  var ribbon = Ribbon(), made_up = History {}
  var now = 0, earlier = List<Knot>()
  for (event, choice, gap) in events {
    made_up.add(event, choice)
    History { origins, alive } = made_up
    ribbon.follow(origins, blobs_of(alive), now)
    marks = marks_on(ribbon, 1000)
    expect marks.size == earlier.size + 1 and marks[..earlier.size] == earlier
    expect are_apart(marks) and marks.all(knot => 2.4 < knot.at.x < 97.6)

    earlier = marks
    for _ in 0..gap % 8 {
      now += 1
      ribbon.follow(origins, blobs_of(alive), now)
    }
  }
}
