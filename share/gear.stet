// How a piece of gear is described. A form shows the message that follows each `where`.

pub type SpotName = Text
  where not it.is_blank() and it.char_count() <= 40, "Enter a name of up to 40 characters."

pub type Model = Text where it.char_count() <= 80, "Keep the make and model to 80 characters."
