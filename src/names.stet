// Which names are allowed, and when two count as the same. People and pieces are told apart by name
// on every screen.
import unicode

// Names have the same key if they differ only in case, in the width of a gap, or in characters that
// don't show. Look-alike letters of different alphabets still differ.
pub fn key_of(name: Str) -> Text { unicode.name_key(unicode.words(as_shown(name)).join(" ")) }

// Returns why nobody and nothing can be given this name, or none if they can. An earlier release
// may have saved such a name, so this isn't part of a name's type.
pub fn refusal(name: Str) -> Str? {
  for c in name.chars {
    if sets_direction(c) {
      return "That name has an invisible character that changes the direction of writing."
    }
  }

  if key_of(name).is_empty() { return "That name shows nothing." }
  none
}

fn as_shown(name: Str) -> Text {
  var shown = ""
  for c in name.chars {
    if is_blank(c) { shown.push_char(' ') } else if not is_invisible(c) { shown.push_char(c) }
  }

  shown
}

fn is_blank(c: Char) -> Bool {
  c.is_space()
    or c is '\u{115f}' | '\u{1160}' | '\u{3164}' | '\u{ffa0}'  // Hangul's fillers
    or c is '\u{2800}' | '\u{1d159}'  // Braille with no dots, and a note with no head
    or c is '\u{13441}' | '\u{13442}' | '\u{16fe4}'  // Egyptian's blanks, and Khitan's filler
}

// A browser also draws nothing for U+FFFC, which stands in for a picture.
fn is_invisible(c: Char) -> Bool {
  unicode.is_default_ignorable(c) or unicode.category(c) is :control | :format or c == '\u{fffc}'
}

// These are the marks, embeddings, overrides and isolates.
fn sets_direction(c: Char) -> Bool {
  c is '\u{61c}' | '\u{200e}' | '\u{200f}' | '\u{202a}'..='\u{202e}' | '\u{2066}'..='\u{2069}'
}

expect key_of(" Ann \u{200b} LEE") == key_of("ann lee") and key_of("Ann Lee") != key_of("AnnLee")
