import ./samples { layout_of, reflector, small_brief }

test "a panel stays up for the rest of the week, and earlier nights are left alone" {
  var plan = Plan {}
  plan.set_panel(2, "a", reflector(0, 0, 9, 0), small_brief())
  plan.set_panel(5, "b", reflector(0, 9, 9, 9), small_brief())
  plan.set_panel(7, "a", none, small_brief())
  expect plan.layouts.map(it => it.panels.keys().join("")) == ["", "a", "a", "a", "ab", "ab", "b"]
}

test "moves that weren't used aren't saved up" {
  var plan = Plan {}
  plan.set_panel(6, "a", reflector(0, 0, 9, 0), small_brief())
  plan.set_panel(6, "b", reflector(0, 9, 9, 9), small_brief())
  expect plan.set_panel(6, "c", reflector(0, 19, 9, 19), small_brief()) fails :out_of_moves(3, 2)
  expect plan.moves_for(6) == 2 and plan.moves_for(7) == 0
}

// Each name's panel stands where its position in the list says.
fn row_of(names: [Name]) -> Layout {
  layout_of(List.filled_by(names.size, i => (names[i], reflector(0, 9 * i, 9, 9 * i))))
}

test "a whole layout replaces the panels from its night on" {
  var plan = Plan {}
  plan.set_layout(2, row_of(["a"]), small_brief())
  plan.set_layout(5, row_of(["b"]), small_brief())
  plan.set_layout(7, Layout {}, small_brief())
  expect plan.layouts.map(it => it.panels.keys().join("")) == ["", "a", "a", "a", "b", "b", ""]
}

test "a whole layout keeps to the budget, and to the moves since the last concert" {
  var plan = Plan {}
  plan.set_layout(1, row_of(["c", "d"]), small_brief())
  plan.set_layout(1, row_of(["a", "b"]), small_brief())
  before = plan
  expect plan.set_layout(2, row_of(["c"]), small_brief()) fails :out_of_moves(3, 2)
  dear = layout_of([("a", reflector(0, 0, 1001, 0))])
  expect plan.set_layout(2, dear, small_brief()) fails :over_budget(110)
  expect plan == before
}

test "a whole layout is refused for a name before its moves are counted" {
  var plan = Plan {}
  expect plan.set_layout(1, row_of(["a", "b", "c;.."]), small_brief()) fails :bad_name
}
