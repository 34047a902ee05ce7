// What a drummer says about a session. A form shows the message that follows each `where`.

// These are in minutes.
pub const longest_session = 720

pub type Length = Int
  where 5 <= it <= longest_session, "Enter from 5 to 720 minutes, which is 12 hours."

pub type Note = Text where it.char_count() <= 500, "Keep the note to 500 characters."
