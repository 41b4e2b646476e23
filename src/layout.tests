import ./samples { absorber, layout_of, point, reflector, small_brief }

fn first_panel(panel: Panel, brief: Brief = small_brief()) -> Layout {
  Layout {}.with_panel("a", panel, brief, Layout {})
}

test "every started meter is paid for" {
  prices = small_brief().price_per_meter
  expect reflector(0, 0, 1, 0).cost(prices) == 10
  expect reflector(0, 0, 300, 400).cost(prices) == 50
  expect reflector(0, 0, 500, 1).cost(prices) == 60
  expect absorber(500, 1, 0, 0).cost(prices) == 30
}

test "the budget can be spent to the last unit, and no further" {
  full = first_panel(reflector(0, 0, 1000, 0))
  expect full.cost(small_brief().price_per_meter) == 100
  expect first_panel(reflector(0, 0, 1001, 0)) fails :over_budget(110)
  expect full.with_panel("b", absorber(0, 9, 1, 9), small_brief(), full) fails :over_budget(105)

  // A panel that's moved isn't paid for twice, and doesn't get in its own way.
  moved = reflector(1, 0, 1001, 0)
  expect full.with_panel("a", moved, small_brief(), full) == layout_of([("a", moved)])
}

test "the dearest panel doesn't overflow" {
  dear = Prices { reflector: 1_000_000_000, absorber: 0 }
  brief = Brief { ..small_brief(), walls: [], budget: 1_000_000_000, price_per_meter: dear }
  expect first_panel(reflector(0, 0, 10_000, 10_000), brief) fails :over_budget(142_000_000_000)
}

test "putting up, moving and taking down are a move each" {
  (here, there) = (absorber(0, 0, 9, 0), absorber(0, 9, 9, 9))
  yesterday = layout_of([("a", here)])
  expect yesterday.moves_since(yesterday) == 0
  expect layout_of([("a", there)]).moves_since(yesterday) == 1
  expect layout_of([("a", Panel { ..here, kind: :reflector })]).moves_since(yesterday) == 1
  expect layout_of([("a", here), ("b", there)]).moves_since(yesterday) == 1
  expect layout_of([]).moves_since(yesterday) == 1
  expect layout_of([("b", here)]).moves_since(yesterday) == 2
}

test "with no moves left, a player can still rethink the ones they made" {
  (brief, yesterday) = (small_brief(), layout_of([("old", absorber(0, 0, 9, 0))]))
  today = yesterday
    .with_panel("a", absorber(0, 10, 9, 10), brief, yesterday)
    .with_panel("b", absorber(0, 20, 9, 20), brief, yesterday)
  third = absorber(0, 30, 9, 30)
  expect today.with_panel("c", third, brief, yesterday) fails :out_of_moves(3, 2)
  expect today.with_panel("old", none, brief, yesterday) fails :out_of_moves(3, 2)
  expect today.with_panel("b", third, brief, yesterday).moves_since(yesterday) == 2
  undone = today.with_panel("a", none, brief, yesterday)
  expect undone.with_panel("c", third, brief, yesterday).panels.keys() == ["old", "b", "c"]
}

test "a panel keeps clear of walls, panels and people" {
  expect first_panel(reflector(5, 5, 5, 5)) fails :no_length
  expect first_panel(reflector(2900, 100, 3000, 100)) fails :in_the_way("a", :wall("back wall"))
  expect first_panel(reflector(2999, 0, 2999, 1000)).panels.size == 1
  expect first_panel(reflector(2649, 400, 2649, 600)) fails :in_the_way("a", :seat("far"))

  var brief = small_brief()
  brief.program[6].performers[0].at = point(700, 100)
  expect first_panel(reflector(600, 51, 800, 51), brief) fails :in_the_way(
    "a",
    :performer("violin", 7),
  )
  one = first_panel(reflector(600, 50, 800, 50), brief)
  expect one.with_panel("b", absorber(700, 0, 700, 50), brief, one) fails :in_the_way(
    "b",
    :panel("a"),
  )
}

test "a player has at most 24 panels" {
  brief = Brief { ..small_brief(), budget: 1_000 }
  full = layout_of(List.filled_by(24, i => (Name("{i}"), absorber(0, i, 9, i))))
  expect full.with_panel("more", absorber(0, 30, 9, 30), brief, full) fails :too_many_panels(25)
  expect full.with_panel("0", absorber(0, 30, 9, 30), brief, full).panels.size == 24
}

fn trial(panels: [(Name, Panel)], brief: Brief = small_brief()) -> Layout {
  trial_layout(Map.of_pairs(panels), brief)
}

test "a trial layout has up to 24 panels, whatever the limit on moves" {
  brief = Brief { ..small_brief(), budget: 1_000 }
  panels = List.filled_by(25, i => (Name("{i}"), absorber(0, i, 9, i)))
  expect trial([]) == Layout {} and trial(panels[..24], brief) == layout_of(panels[..24])
  expect trial(panels, brief) fails :too_many_panels(25)
}

test "a trial layout keeps to the budget, and a refusal gives its whole cost" {
  (full, more) = (reflector(0, 0, 1000, 0), absorber(0, 9, 9, 9))
  expect trial([("a", full)]).panels.size == 1
  expect trial([("a", full), ("b", more), ("c", absorber(0, 19, 9, 19))]) fails :over_budget(110)
}

test "a trial layout's panels keep clear of the hall and of each other" {
  first: (Name, Panel) = ("a", absorber(0, 9, 9, 9))
  expect trial([first, ("b", absorber(5, 5, 5, 5))]) fails :no_length
  expect trial([first, ("b", absorber(9, 0, 9, 9))]) fails :in_the_way("a", :panel("b"))
  expect trial([first, ("b", absorber(2649, 400, 2649, 600))]) fails :in_the_way("b", :seat("far"))
}
