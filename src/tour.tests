import random
import ./fixtures { Files, refusal }
import ./returns
import ./spans { all_time }
import ./totals { Figures }
import ./worlds { World }
import ./statements

// What a cell can hold without its author seeing it.
table Unseen       | characters: Str {
  nothing          | ""
  space            | " "
  line_break       | "\n"
  no_break_space   | "\u{a0}"
  wide_space       | "\u{3000}"
  zero_width_space | "\u{200b}"
  direction_mark   | "\u{200e}"
  soft_hyphen      | "\u{ad}"
}

fn holds_names(heading: Str) -> Bool {
  ["name", "performer", "city", "jurisdiction"].any(word => heading.contains(word))
}

// Passes each cell below the header to `retype`, after its column's heading.
fn retyped(text: Str, retype: fn(Str, Str) -> Text) -> Text {
  var rows = text.lines().map(line => line.split(',').map(cell => "{cell}"))
  headings = copy rows[0]
  for edit row in rows[1..] {
    for column in 0..row.size { row[column] = retype(headings[column], row[column]) }
  }

  rows.map(row => row.join(",")).join("\n")
}

// Adds something unseen at both ends of each name, and between its words.
fn pasted(text: Str, edit rng: random.Rng) -> Text {
  retyped(text, (heading, cell) => {
    if not holds_names(heading) { return cell }
    extra = Unseen.all[rng.below(Unseen.all.size)].characters
    "\"{extra}{cell.replace(" ", " {extra}")}{extra}\""
  })
}

// Each list begins with a plain letter of the generated cities' names.
const accented_letters: List<List<Text>> = [
  ["a", "à", "Å", "ą", "ẵ", "a\u{301}"],
  ["H", "Ħ", "ḥ"],
  ["i", "í", "İ", "ı", "ï"],
  ["l", "ł", "Ľ"],
  ["o", "ô", "Ø", "ő", "ộ", "o\u{323}\u{302}"],
  ["t", "ț", "ţ"],
]

fn accented(text: Str, edit rng: random.Rng) -> Text {
  retyped(text, (heading, cell) => {
    if not heading.contains("city") { return cell }
    var name = copy cell
    for forms in accented_letters { name = name.replace(forms[0], forms[rng.below(forms.size)]) }
    name
  })
}

fn outcome(input: Tour, position: Size) -> (List<(Int, Figures)>, List<Int>) {
  statement = statements.prepare(input, position, all_time)
  lines = statement.cities + statement.jurisdictions
  (
    lines.map(line => (line.days_present, line.figures)),
    statement.notices.map(notice => notice.peak_days),
  )
}

test "what can't be seen in a name changes no figure" (world: World, seed: u32) {
  files = world.files().by_name()
  var rng = random.new(seed)
  input = read(name => pasted(files[name].replace("Port", "Old Port"), edit rng))
  for position in 0..world.cast.size {
    expect outcome(input, position) == outcome(world.files().tour(), position)
  }
}

test "a city's accents change no figure, in whichever files they're typed" (
  world: World,
  seed: u32,
) {
  files = world.files().by_name()
  var rng = random.new(seed)
  input = read(name => accented(files[name], edit rng))
  for position in 0..world.cast.size {
    (lines, peaks) = outcome(input, position)
    (plain_lines, plain_peaks) = outcome(world.files().tour(), position)

    // An accent may move a city in the alphabet.
    expect lines.map(line => "{line}").sorted() == plain_lines.map(line => "{line}").sorted()
    expect peaks == plain_peaks
  }
}

table LetterI     | typed: Str {
  small           | "i"
  capital         | "I"
  dotless         | "ı"
  dotted_capital  | "İ"
  capital_and_dot | "I\u{307}"
  small_and_dot   | "i\u{307}"
}

// A tour in which `word` is a performer and a jurisdiction, and `again` is how the other files
// refer to both.
fn named(word: Str, again: Str) -> Files {
  Files {
    more_rules: "{word},,,midnight,1,1\n{again},Van,,,2,2",
    itinerary: "2027-03-01,,show,Van,{again}",
    cast: "{word},Kars,{again},,",
    absences: "{again},2027-03-02,,leave,Van,{again}",
    payslips: "{again},2027-03-04,tax,2027-03-01,,5,,{again}",
    limits: "Stay,{again},midnight,1,9,1,everyone",
  }
}

test "I, i, İ and ı are one letter in every file, even under another accent" {
  accent = each("", "\u{301}", "\u{323}")
  word = "Ş{each(LetterI.all).typed}{accent}k"
  again = "ş{each(LetterI.all).typed}{accent}K"
  expect named(word, again).statement() == named(word, word).statement()
}

test "other accents on an i, and dots on other letters, make another name" {
  (word, other) =
    each(("Ali", "Alí"), ("Alı", "Alî"), ("İz", "İż"), ("Ai Z", "Ai Ż"), ("Çelik", "CELİK"))
  files = Files { cast: "{word},Boston,MA,,\n{other},Boston,MA,," }
  expect files.tour().cast.find(other) == 1
}

test "matching İ and ı with i doesn't change which return gets a tied dollar" {
  (first, second) = each(("Konya", "Kırşehir"), ("Izola", "İstanbul"))
  files = Files {
    more_rules: "{second},,,midnight,1,1\n{first},,,midnight,1,1",
    payslips: [second, first].map(name => "Ann,2027-01-07,tax,2026-12-26,,0.40,,{name}").join("\n"),
  }

  expect returns.fill_in(files.statement().settlement)
      .map(filed => "{filed.jurisdiction} {filed.withheld}")
    == ["{first} 1", "{second} 0"]
}

test "a name that only looks blank is refused like one that is" {
  blank = "\"{each(Unseen.all).characters}\""
  (files, ending) = each(
    (Files { more_rules: "{blank},,,midnight,1,1" }, "the jurisdiction is blank"),
    (Files { cast: "{blank},Boston,MA,," }, "the performer's name is blank"),
    (Files { cast: "Ann,{blank},MA,," }, "a place needs both a city and a jurisdiction"),
    (Files { limits: "{blank},UK,midnight,4,6,3,everyone" }, "the limit's name is blank"),
  )
  expect refusal(() => { _ = files.tour() }).ends_with(ending)
}
