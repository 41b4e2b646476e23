import ./samples { reflector, small_brief }

test "a panel stays up for the rest of the week, and earlier nights are left alone" {
  var plan = Plan {}
  plan.set_panel(2, "a", reflector(0, 0, 9, 0), small_brief())
  plan.set_panel(5, "b", reflector(0, 9, 9, 9), small_brief())
  plan.set_panel(7, "a", none, small_brief())
  expect plan.layouts.map(it => it.panels.keys().join("")) == ["", "a", "a", "a", "ab", "ab", "b"]
}

test "moves that weren't used aren't saved up" {
  var plan = Plan {}
  plan.set_panel(6, "a", reflector(0, 0, 9, 0), small_brief())
  plan.set_panel(6, "b", reflector(0, 9, 9, 9), small_brief())
  expect plan.set_panel(6, "c", reflector(0, 19, 9, 19), small_brief()) fails :out_of_moves
  expect plan.moves_for(6) == 2 and plan.moves_for(7) == 0
}
