// Matches the names that people type or paste, ignoring what they can't see in a spreadsheet.
import text_search
import unicode

const dot_above = '\u{307}'

// Two names have the same key if they differ only in case, in the kind or amount of space around
// their words, or by invisible characters. I, i, İ and ı are one letter, since Turkish pairs them
// differently from other languages.
pub fn key(name: Str) -> Text {
  lower = visible_lower(name)
  if lower.is_ascii() { return lower }

  // An İ is now an i and a dot, which may follow its other accents.
  var merged = "", is_on_i = false
  for character in unicode.nfd(lower).replace("ı", "i").chars {
    if unicode.category(character) != :nonspacing_mark { is_on_i = character == 'i' }
    if not (is_on_i and character == dot_above) { merged.push_char(character) }
  }

  unicode.nfc(merged)
}

// Orders names by the code points of their lower case, so Étobicoke comes after Windsor.
//
// This has to stay apart from `key`, because the order of places decides which return gets a tied
// dollar. Sorting by `key` would put Kırşehir before Konya and move that dollar, and so could any
// later change to which names match.
pub fn sort_key(name: Str) -> Text { visible_lower(name) }

// A name in lower case, with nothing invisible, and one space between its words.
fn visible_lower(name: Str) -> Text {
  var visible = ""
  for character in name.chars {
    if not unicode.is_default_ignorable(character) { visible.push_char(character) }
  }

  unicode.name_key(unicode.words(visible).join(" "))
}

// Like `key`, but accents are ignored too, including the strokes of letters such as ø and ł.
pub fn city_key(name: Str) -> Text {
  accented = key(name)
  if accented.is_ascii() { return accented }

  var plain = ""
  for character in unicode.nfd(accented).chars {
    if Int(character) < 128 { plain.push_char(character) } else { plain.add(unaccented(character)) }
  }

  plain
}

// Folding also rewrites punctuation and turns æ into ae, but those are other spellings.
fn unaccented(character: Char) -> Text {
  folded = text_search.fold("{character}")
  is_letter_or_nothing =
    folded.char_count() <= 1 and folded.chars.all(each => unicode.is_letter(each))
  if is_letter_or_nothing { folded } else { "{character}" }
}

pub fn is_blank(name: Str) -> Bool { key(name).is_empty() }

expect key(" New\u{a0}\u{a0}YORK\u{200b}\n") == "new york"
expect key("Montréal") != key("Montreal")
expect key("New Castle") != key("Newcastle")
expect city_key(" ŁÓDŹ\u{200b}") == "lodz"
