// How figures are written.
import locale
import ../../share/prices { Currency, Money }

pub fn money(amount: Money, currency: Currency) -> Text { locale.money(amount, currency.code) }

pub fn signed_money(amount: Money, currency: Currency) -> Text {
  sign = if amount < 0 { "−" } else if amount > 0 { "+" } else { "" }
  "{sign}{money(amount.abs(), currency)}"
}

// Playing time never turns into days, since hours are what a price is divided by.
pub fn hours(minutes: Int) -> Text {
  match (minutes / 60, minutes % 60) {
    (whole, 0) => "{whole.with_commas()}h"
    (0, rest) => "{rest}m"
    (whole, rest) => "{whole.with_commas()}h {rest}m"
  }
}

expect [0, 45, 60, 90, 72_001].map(hours) == ["0h", "45m", "1h", "1h 30m", "1,200h 1m"]

pub fn signed_minutes(minutes: Int) -> Text {
  sign = if minutes < 0 { "−" } else if minutes > 0 { "+" } else { "" }
  "{sign}{minutes.abs().with_noun("minute", "minutes")}"
}

expect [-90, 0, 1].map(signed_minutes) == ["−90 minutes", "0 minutes", "+1 minute"]

// When a session was, as in "Feb 2, 2027, 6:00 PM to 8:00 PM".
pub fn stretch(finished: Moment, minutes: Int) -> Text {
  "{locale.date_time(finished - 1m * minutes)} to {locale.moment_time(finished)}"
}

// The pieces that a drummer used their own gear for, as in ["Crash", "Pedal (marked)"].
pub fn own_gear(swapped: [Text], marked: [Text]) -> List<Text> {
  swapped + marked.filter(name => not swapped.has(name)).map(name => "{name} (marked)")
}

// From 0 to 100. It's 0 if there's nothing to be a part of.
pub fn percent(part: Int, whole: Int) -> F64 {
  if whole == 0 { 0.0 } else { F64(part) * 100.0 / F64(whole) }
}
