const noon = Moment.epoch() + 12h

test "a night closes at the moment that its concert begins" {
  week = Week { first_concert: noon }
  expect week.open_night(Moment.epoch() - 9_000h) == 1
  expect week.open_night(noon - 1ms) == 1 and week.open_night(noon) == 2
  expect week.open_night(noon + 144h - 1ms) == 7 and week.open_night(noon + 144h) is none
}

test "setting the clock back doesn't reopen a night" {
  var week = Week { first_concert: noon }
  expect week.begin_concert() == 1 and week.next_concert() == noon + 24h
  expect week.open_night(noon - 1h) == 2
  expect Week { ..week, concerts_begun: 7 }.open_night(noon - 1h) is none
}
