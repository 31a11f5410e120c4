// Matches the names that people type or paste, ignoring what they can't see in a spreadsheet.
import text_search
import unicode

// Two names have the same key if they differ only in case, in the kind or amount of space around
// their words, or by invisible characters.
pub fn key(name: Str) -> Text {
  var visible = ""
  for character in name.chars {
    if not unicode.is_default_ignorable(character) { visible.push_char(character) }
  }

  unicode.name_key(unicode.words(visible).join(" "))
}

// Like `key`, but accents are ignored too, including the strokes of letters such as ø and ł.
pub fn city_key(name: Str) -> Text {
  accented = key(name)
  if accented.is_ascii() { return accented }

  var plain = ""
  for character in unicode.nfd(accented).chars {
    if Int(character) < 128 { plain.push_char(character) } else { plain.add(unaccented(character)) }
  }

  plain
}

// Folding also rewrites punctuation and turns æ into ae, but those are other spellings.
fn unaccented(character: Char) -> Text {
  folded = text_search.fold("{character}")
  is_letter_or_nothing =
    folded.char_count() <= 1 and folded.chars.all(each => unicode.is_letter(each))
  if is_letter_or_nothing { folded } else { "{character}" }
}

pub fn is_blank(name: Str) -> Bool { key(name).is_empty() }

expect key(" New\u{a0}\u{a0}YORK\u{200b}\n") == "new york"
expect key("Montréal") != key("Montreal")
expect key("New Castle") != key("Newcastle")
expect city_key(" ŁÓDŹ\u{200b}") == "lodz"
