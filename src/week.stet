// When a hall's concerts begin.
import ./brief { nights_in_week }

pub type Night = Int where 1 <= it <= nights_in_week

pub data Week { first_concert: Moment }

pub fn Week.time_of(self, night: Night) -> Moment { @first_concert + 24h * (night - 1) }

// Returns the night that players are preparing for, or none once the last concert has begun.
pub fn Week.open_night(self, now: Moment) -> Night? {
  for night in 1..=nights_in_week {
    if now < @time_of(night) { return night }
  }

  none
}
