// Matches the names that people type or paste, ignoring what they can't see in a spreadsheet.
import unicode

// Two names have the same key if they differ only in case, in the kind or amount of space around
// their words, or by invisible characters.
pub fn key(name: Str) -> Text {
  var visible = ""
  for character in name.chars {
    if not unicode.is_default_ignorable(character) { visible.push_char(character) }
  }

  unicode.name_key(unicode.words(visible).join(" "))
}

pub fn is_blank(name: Str) -> Bool { key(name).is_empty() }

expect key(" New\u{a0}\u{a0}YORK\u{200b}\n") == "new york"
expect key("Montréal") != key("Montreal")
expect key("New Castle") != key("Newcastle")
