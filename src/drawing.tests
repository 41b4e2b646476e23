import random
import ./brief { Evening, Name, Title }
import ./samples { absorber, layout_of, point, reflector, small_brief }
import ./shapes { first_overlap, prints, seat_marks_in, seat_names_in, text_in, texts_in }

fn scene_of(brief: Brief, layout: Layout = Layout {}) -> Scene {
  Scene { brief, layout, night: 1, reports: [] }
}

test "each seat's and panel's name is printed beside it" {
  layout = layout_of([
    ("upright", absorber(2000, 200, 2000, 400)),
    ("level", reflector(1000, 900, 1400, 900)),
    ("rising", reflector(400, 300, 600, 100)),
    ("<b>", reflector(600, 900, 400, 700)),
  ])

  svg = floor_plan(scene_of(small_brief(), layout)).xml()
  for (name, left, bottom) in [
    ("near", 12_280, 5_140),
    ("far", 26_280, 5_140),
    ("upright", 20_280, 3_140),
    ("level", 12_280, 8_790),
    ("rising", 5_280, 2_420),
    ("&lt;b&gt;", 5_280, 7_790),
  ] {
    printed = text_in(svg, name)
    expect (name, printed.left, printed.bottom) == (name, left, bottom)
  }
}

test "a long name by the right edge is printed to the left" {
  name = Name("w".repeat(40))
  picture = floor_plan(scene_of(small_brief(), layout_of([(name, absorber(2990, 400, 2990, 600))])))
  printed = text_in(picture.xml(), name)
  expect (printed.right, printed.bottom) == (29_620, 5_140)
}

// A hall of any size, whose seats are anything from heaped up to far apart.
fn random_seating(edit rng: random.Rng) -> Brief {
  (size, longest) = ([800, 3_000, 10_000][rng.below(3)], [2, 8, 40][rng.below(3)])
  (width, depth) = (size >> rng.below(7), size >> rng.below(7))
  (left, top) = (rng.below(size - width + 1), rng.below(size - depth + 1))
  performer = Performer { name: "violin", at: point(rng.below(size), rng.below(size)) }
  Brief {
    ..small_brief(),
    title: Title("t".repeat(1 + rng.below(120))),
    walls: [],
    seats: List.filled_by(1 + rng.below(30), i => Seat {
      name: Name("s{i}".pad_end(1 + rng.below(longest), 'x')),
      at: point(left + rng.below(width + 1), top + rng.below(depth + 1)),
    }),
    program: List.filled(7, Evening { performers: [performer] }),
  }
}

test "seats' names are on the page and clear of other seats, and printed if there's room" (
  seed: u64,
) {
  var rng = random.new(seed)
  brief = random_seating(edit rng)
  svg = floor_plan(scene_of(brief)).xml()
  (names, marks) = (seat_names_in(svg, brief.seats), seat_marks_in(svg))
  expect marks.size == brief.seats.size and first_overlap(names, names + marks) is none
  expect names.all(it => it.is_on_page(svg) and it.bottom - it.top >= 50)
  for i, seat in brief.seats {
    others = brief.seats.filter(it => it != seat).map(it => it.at)
    if others.all(it => (it.y - seat.at.y).abs() > 32 or (it.x - seat.at.x).abs() > 510) {
      expect names.any(it => it.text == seat.name)
    }

    if others.all(it => it.squared_distance_to(seat.at) > 25 * 25) {
      expect first_overlap([marks[i]], marks) is none
    }
  }
}

test "the seat that's asked for is always named, clear of other names" (seed: u64) {
  var rng = random.new(seed)
  brief = random_seating(edit rng)
  focus = rng.below(brief.seats.size)
  svg = floor_plan(scene_of(brief), focus).xml()
  names = seat_names_in(svg, brief.seats)
  expect prints(svg, brief.seats[focus].name) and first_overlap(names, names) is none
  others = names.filter(it => it.text != brief.seats[focus].name)
  expect first_overlap(others, seat_marks_in(svg)) is none
}

test "only seats that are close shrink, and their letters stay at least 10 cm high" {
  var brief = small_brief()
  for i in 0..3 {
    brief.seats.push(Seat { name: Name("a{i}"), at: point(1800, 100 + 16 * i) })
    brief.seats.push(Seat { name: Name("b{i}"), at: point(1800, 800 + 15 * i) })
  }

  names = seat_names_in(floor_plan(scene_of(brief)).xml(), brief.seats)
  expect names.map(it => "{it.text} {it.bottom - it.top}")
    == ["near 350", "far 350", "a0 100", "a1 100", "a2 100"]
}

test "the title and the night are on the page, above everything else" (seed: u64) {
  var rng = random.new(seed)
  brief = random_seating(edit rng)
  svg = floor_plan(Scene { ..scene_of(brief), night: 7, rehearsal: 70 }).xml()
  expect prints(svg, "{brief.title}, rehearsal 70 for night 7")
  all = texts_in(svg) + seat_marks_in(svg)
  expect all[1..].all(it => all[0].bottom < it.top)
}
