import ./samples { small_brief }

fn asked_on(day: Night, night: Night) -> Rehearsal {
  Rehearsal { day, night, layout: Layout {}, moves_needed: 0 }
}

test "a rehearsal counts against the day on which it's asked, and none are saved up" {
  brief = Brief { ..small_brief(), rehearsals_per_day: 2 }
  var diary = Diary {}
  expect diary.add(asked_on(1, 3), brief) == 1 and diary.rehearsals_left(1, brief) == 1
  expect diary.add(asked_on(3, 3), brief) == 2 and diary.add(asked_on(3, 7), brief) == 3
  expect diary.add(asked_on(3, 4), brief) fails error.Error { status: 409, .. }
  expect diary.rehearsals_left(3, brief) == 0 and diary.rehearsals_left(7, brief) == 2
  expect diary.rehearsals.size == 3 and diary.rehearsals_left(none, brief) == 0
}

expect Diary {}.add(asked_on(1, 1), small_brief()) fails error.Error { status: 409, .. }
