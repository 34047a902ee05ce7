// Checks on the times that people enter.
import calls
import ../share/minutes { Minute, minute_of }

// Returns the minute of something that has already happened. `field` is where the form shows why
// it's refused.
pub fn past_minute(moment: Moment, now: Moment, field: Str) -> Minute {
  claim if succeeds { result == minute_of(moment) and result <= minute_of(now) }

  if minute_of(moment) > minute_of(now) {
    fail calls.invalid("That's in the future. Check the date and time.", field: field)
  }

  Minute.of(minute_of(moment))
    else fail calls.invalid("That's too long ago. Check the year.", field: field)
}
