const noon = Moment.epoch() + 12h

test "a night closes at the moment that its concert begins" {
  week = Week { first_concert: noon }
  expect week.open_night(Moment.epoch() - 9_000h) == 1
  expect week.open_night(noon - 1ms) == 1 and week.open_night(noon) == 2
  expect week.open_night(noon + 144h - 1ms) == 7 and week.open_night(noon + 144h) is none
}
