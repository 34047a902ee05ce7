// How a piece of gear is described. A form shows the message that follows each `where`.

pub type SpotName = Text
  where not it.is_blank() and it.char_count() <= 40, "Enter a name of up to 40 characters."

pub type Model = Text where it.char_count() <= 80, "Keep the make and model to 80 characters."

pub type Damage = Text where it.char_count() <= 200, "Keep it to 200 characters."

// Where a piece is in the drawing of the kit. Any number of pieces can be `elsewhere`.
pub table Place | title: Str {
  hi_hats       | "Hi-hats"
  splash        | "Splash"
  left_crash    | "Left crash"
  right_crash   | "Right crash"
  ride          | "Ride"
  china         | "China"
  snare         | "Snare"
  high_tom      | "High tom"
  mid_tom       | "Mid tom"
  floor_tom     | "Floor tom"
  kick          | "Kick"
  elsewhere     | "Not in the drawing"
}
