// Time is saved and counted in whole minutes, so that the hours on a screen are exactly the hours
// that a price is divided by.

// Minutes since the start of 1970, in UTC.
pub type Minute = Int where -200_000_000_000_000 <= it <= 200_000_000_000_000

pub fn minute_of(moment: Moment) -> Minute { moment.ms().floor_div(60_000) }

pub fn moment_of(minute: Minute) -> Moment {
  Moment.checked_from_ms(minute * 60_000) else panic("every saved minute came from a Moment")
}

expect minute_of(Moment.epoch() + 119s) == 1
expect minute_of(Moment.epoch() - 1s) == -1
expect moment_of(90) == Moment.epoch() + 90m
