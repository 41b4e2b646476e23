// When a hall's concerts begin.
import ./brief { nights_in_week }

pub type Night = Int where 1 <= it <= nights_in_week

pub type ConcertCount = Int where 0 <= it <= nights_in_week

// The count of concerts keeps a night closed even if the clock is set back.
pub data Week { first_concert: Moment, concerts_begun: ConcertCount = 0 }

pub fn Week.time_of(self, night: Night) -> Moment { @first_concert + 24h * (night - 1) }

// Returns the night that players are preparing for, or none once the last concert has begun.
pub fn Week.open_night(self, now: Moment) -> Night? {
  claim every night in 1..=nights_in_week {
    (night <= @concerts_begun or @time_of(night) <= now)
      == (night < (result else (nights_in_week + 1)))
  }

  for night in @concerts_begun + 1..=nights_in_week {
    if now < @time_of(night) { return night }
  }

  none
}

pub fn Week.next_concert(self) -> Moment? {
  if @concerts_begun < nights_in_week { @time_of(@concerts_begun + 1) } else { none }
}

pub fn Week.begin_concert(edit self) -> Night {
  require @concerts_begun < nights_in_week

  @concerts_begun += 1
  @concerts_begun
}
