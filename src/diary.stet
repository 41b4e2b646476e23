// The rehearsals that one player has asked for in one hall.
import error
import ./audience { Score }
import ./brief { Brief }
import ./layout { Layout }
import ./week { Night }

// `day` is the night that was coming when it was asked for, and `night` says whose performers play.
// It has no score until it's traced.
pub data Rehearsal {
  day: Night,
  night: Night,
  layout: Layout,
  moves_needed: Int,
  score: Score? = none,
}

// A rehearsal's number is its position, counting from 1.
pub data Diary { rehearsals: List<Rehearsal> = [] }

// `today` is none once the week is over.
pub fn Diary.rehearsals_left(self, today: Night?, brief: Brief) -> Int {
  day = today else return 0
  brief.rehearsals_per_day - @rehearsals.count(it => it.day == day)
}

// Returns the rehearsal's number.
pub fn Diary.add(edit self, take rehearsal: Rehearsal, brief: Brief) -> Int {
  if @rehearsals_left(rehearsal.day, brief) <= 0 {
    fail error.conflict("you have no rehearsals left today", code: "out_of_rehearsals")
  }

  @rehearsals.push(rehearsal)
  @rehearsals.size
}
