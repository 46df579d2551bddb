// Says when two names that were typed or pasted are the same name.
import unicode

// A name in the form that's compared. Capitals and invisible characters count for nothing, and a
// run of spaces of any kind counts as one, or as none at either end.
pub fn key(name: Str) -> Text {
  var visible = ""
  for c in name.chars {
    if not is_invisible(c) { visible.push_char(c) }
  }

  unicode.name_key(unicode.words(visible).join(" "))
}

pub fn is_blank(name: Str) -> Bool { name.chars.all(c => c.is_space() or is_invisible(c)) }

// The soft hyphen, and the spaces and joiners that have no width.
fn is_invisible(c: Char) -> Bool {
  c is '\u{ad}' | '\u{200b}'..='\u{200d}' | '\u{2060}' | '\u{feff}'
}
