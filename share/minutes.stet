// Time is saved and counted in whole minutes, so that the hours on a screen are exactly the hours
// that a price is divided by.

// Minutes since the start of 1970, in UTC. The limit is in the year 9575.
pub type Minute = Int where 0 <= it <= 4_000_000_000

pub fn minute_of(moment: Moment) -> Int {
  // The rules about the future go by this, so it's never a minute that hasn't begun.
  claim result * 60_000 <= moment.ms() < (result + 1) * 60_000

  moment.ms().floor_div(60_000)
}

pub fn moment_of(minute: Minute) -> Moment { Moment.from_ms(minute * 60_000) }

expect minute_of(Moment.epoch() + 119s) == 1
expect minute_of(Moment.epoch() - 1s) == -1
expect moment_of(90) == Moment.epoch() + 90m
