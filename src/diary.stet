// The rehearsals that one player has asked for in one hall.
import error
import ./audience { Score }
import ./brief { Brief }
import ./layout { Layout }
import ./week { Night }

// `day` is the night that was coming when it was asked for, and `night` says whose performers play.
// It has no score until it's traced.
pub data Rehearsal {
  day: Night,
  night: Night,
  layout: Layout,
  moves_needed: Int,
  score: Score? = none,
}

// A rehearsal's number is its position, counting from 1.
pub data Diary { rehearsals: List<Rehearsal> = [] }

pub fn Diary.numbered(self, number: Int) -> Rehearsal? {
  if 1 <= number <= @rehearsals.size { @rehearsals[number - 1] } else { none }
}

// `today` is none once the week is over.
pub fn Diary.rehearsals_left(self, today: Night?, brief: Brief) -> Int {
  day = today else return 0
  brief.rehearsals_per_day - @rehearsals.count(it => it.day == day)
}

// Returns the rehearsal's number.
pub fn Diary.add(edit self, take rehearsal: Rehearsal, brief: Brief) -> Int {
  spec used = (old @rehearsals).count(it => it.day == (old rehearsal).day)
  claim succeeds == (used < brief.rehearsals_per_day)
  claim if succeeds {
    identical(@rehearsals, old @rehearsals + [old rehearsal]) and result == @rehearsals.size
  }

  claim @keeps(old self) and @is_allowed_after(old self, (old rehearsal).day, brief)

  if @rehearsals_left(rehearsal.day, brief) <= 0 {
    fail error.conflict("you have no rehearsals left today", code: "out_of_rehearsals")
  }

  @rehearsals.push(rehearsal)
  @rehearsals.size
}

pub fn Diary.set_score(edit self, number: Int, score: Score) {
  claim @keeps(old self) and @rehearsals.size == (old @rehearsals).size
  claim @rehearsals[number - 1].score == score

  edit rehearsal = @rehearsals[number - 1]
  if rehearsal.score is not none { panic("a rehearsal is played once") }
  rehearsal.score = score
}

// Whether it still has all the earlier diary's rehearsals, with no change but a first score.
pub fn Diary.keeps(self, earlier: Diary) -> Bool {
  earlier.rehearsals.size <= @rehearsals.size
    and every i, was in earlier.rehearsals { @rehearsals[i].keeps(was) }
}

fn Rehearsal.keeps(self, was: Rehearsal) -> Bool {
  Rehearsal { day, night, layout, moves_needed, score } = was
  (@day, @night, @moves_needed) == (day, night, moves_needed)
    and @layout == layout
    and (score is none or @score == score)
}

// Whether any rehearsals that it has gained were asked for today, and fit today's allowance.
pub fn Diary.is_allowed_after(self, earlier: Diary, today: Night?, brief: Brief) -> Bool {
  every i in earlier.rehearsals.size..@rehearsals.size {
    @rehearsals[i].day == today
      and @rehearsals.count(it => it.day == today) <= brief.rehearsals_per_day
  }
}
