import ./audience
import ./brief { Name }
import ./layout { Panel }
import ./samples { absorber, layout_of, reflector, small_brief }

fn remarks_on(panels: [(Name, Panel)]) -> List<Text> {
  (brief, night) = (small_brief(), 5)
  seats = audience.listen(brief, layout_of(panels), night).seats
  List.filled_by(seats.size, i => remark(seats[i].complaints, brief.limits, i, night))
}

test "a listener says what was wrong, and what caused it" {
  expect remarks_on([])
    == ["I heard violin all over again, off back wall.", "I had to lean in for violin."]
  expect remarks_on([("shell", reflector(100, 450, 100, 550))])[1]
    == "I heard violin all over again, off back wall and then the reflector 'shell'."
  expect remarks_on([("curtain", absorber(2900, 450, 2900, 550))])[1]
    == "I could barely hear violin."
  expect remarks_on([("screen", absorber(2000, 0, 2000, 1000))]) == [
    "I heard every note.",
    "I couldn't hear violin at all, with the absorber 'screen' in the way.",
  ]
}
