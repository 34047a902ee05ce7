// When two names count as the same. People and pieces are told apart by name on every screen.
import unicode

// Names have the same key if they differ only in case, in the width of a gap, or in characters that
// don't show. Look-alike letters of different alphabets still differ.
pub fn key_of(name: Str) -> Text {
  unicode.name_key(unicode.words(without_invisibles(name)).join(" "))
}

fn without_invisibles(name: Str) -> Text {
  var shown = ""
  for c in name.chars {
    if c.is_space() or not (unicode.is_default_ignorable(c) or unicode.category(c) is :control) {
      shown.push_char(c)
    }
  }

  shown
}

expect key_of(" Ann \u{200b} LEE") == key_of("ann lee") and key_of("Ann Lee") != key_of("AnnLee")
