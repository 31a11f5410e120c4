// How names match across the files. rules.tests has which spellings are one city.
import random
import server/scenarios { CommandResult, run_command }
import ./fixtures { Files, refusal }
import ./main { printed, with_tour }
import ./returns
import ./spans { all_time }
import ./statements
import ./totals { Figures }
import ./tour { Tour }
import ./weeks {
  montreal_week, new_year_salary, new_year_week, new_yorker_rows, returns_header, week_heading,
  week_salary,
}
import ./worlds { World }

// What a cell can hold without its author seeing it.
table Unseen       | characters: Str {
  nothing          | ""
  space            | " "
  line_break       | "\n"
  no_break_space   | "\u{a0}"
  wide_space       | "\u{3000}"
  zero_width_space | "\u{200b}"
  direction_mark   | "\u{200e}"
  soft_hyphen      | "\u{ad}"
}

fn holds_names(heading: Str) -> Bool {
  ["name", "performer", "city", "jurisdiction"].any(word => heading.contains(word))
}

// Passes each cell below the header to `retype`, after its column's heading.
fn retyped(text: Str, retype: fn(Str, Str) -> Text) -> Text {
  var rows = text.lines().map(line => line.split(',').map(cell => "{cell}"))
  headings = copy rows[0]
  for edit row in rows[1..] {
    for column in 0..row.size { row[column] = retype(headings[column], row[column]) }
  }

  rows.map(row => row.join(",")).join("\n")
}

// Adds something unseen at both ends of each name, and between its words.
fn pasted(text: Str, edit rng: random.Rng) -> Text {
  retyped(text, (heading, cell) => {
    if not holds_names(heading) { return cell }
    extra = Unseen.all[rng.below(Unseen.all.size)].characters
    "\"{extra}{cell.replace(" ", " {extra}")}{extra}\""
  })
}

// Each list begins with a plain letter of the generated cities' names.
const accented_letters: List<List<Text>> = [
  ["a", "à", "Å", "ą", "ẵ", "a\u{301}"],
  ["H", "Ħ", "ḥ"],
  ["i", "í", "İ", "ı", "ï"],
  ["l", "ł", "Ľ"],
  ["o", "ô", "Ø", "ő", "ộ", "o\u{323}\u{302}"],
  ["t", "ț", "ţ"],
]

fn accented(text: Str, edit rng: random.Rng) -> Text {
  retyped(text, (heading, cell) => {
    if not heading.contains("city") { return cell }
    var name = copy cell
    for forms in accented_letters { name = name.replace(forms[0], forms[rng.below(forms.size)]) }
    name
  })
}

fn outcome(input: Tour, position: Size) -> (List<(Int, Figures)>, List<Int>) {
  statement = statements.prepare(input, position, all_time)
  rows = statement.cities + statement.jurisdictions
  (
    rows.map(row => (row.days_present, row.figures)),
    statement.notices.map(notice => notice.peak_days),
  )
}

test "what can't be seen in a name changes no figure" (world: World, seed: u32) {
  files = world.files().by_name()
  var rng = random.new(seed)
  input = tour.read(name => pasted(files[name].replace("Port", "Old Port"), edit rng))
  for position in 0..world.cast.size {
    expect outcome(input, position) == outcome(world.files().tour(), position)
  }
}

test "a city's accents change no figure, in whichever files they're typed" (
  world: World,
  seed: u32,
) {
  files = world.files().by_name()
  var rng = random.new(seed)
  input = tour.read(name => accented(files[name], edit rng))
  for position in 0..world.cast.size {
    (rows, peaks) = outcome(input, position)
    (plain_rows, plain_peaks) = outcome(world.files().tour(), position)

    // An accent may move a city in the order of places.
    expect rows.map(row => "{row}").sorted() == plain_rows.map(row => "{row}").sorted()
    expect peaks == plain_peaks
  }
}

table LetterI     | typed: Str {
  small           | "i"
  capital         | "I"
  dotless         | "ı"
  dotted_capital  | "İ"
  capital_and_dot | "I\u{307}"
  small_and_dot   | "i\u{307}"
}

// A tour in which `word` is a performer and a jurisdiction, and `again` is how the other files
// refer to both.
fn named(word: Str, again: Str) -> Files {
  Files {
    more_rules: "{word},,,midnight,1,1\n{again},Van,,,2,2",
    itinerary: "2027-03-01,,show,Van,{again}",
    cast: "{word},Kars,{again},,",
    absences: "{again},2027-03-02,,leave,Van,{again}",
    payslips: "{again},2027-03-04,tax,2027-03-01,,5,,{again}",
    limits: "Stay,{again},midnight,1,9,1,everyone",
  }
}

test "I, i, İ and ı are one letter in every file, even under another accent" {
  accent = each("", "\u{301}", "\u{323}")
  word = "Ş{each(LetterI.all).typed}{accent}k"
  again = "ş{each(LetterI.all).typed}{accent}K"
  expect named(word, again).statement() == named(word, word).statement()
}

test "other accents on an i, and dots on other letters, make another name" {
  (word, other) =
    each(("Ali", "Alí"), ("Alı", "Alî"), ("İz", "İż"), ("Ai Z", "Ai Ż"), ("Çelik", "CELİK"))
  files = Files { cast: "{word},Boston,MA,,\n{other},Boston,MA,," }
  expect files.tour().cast.find(other) == 1
}

test "matching İ and ı with i doesn't change which return gets a tied dollar" {
  (first, second) = each(("Konya", "Kırşehir"), ("Izola", "İstanbul"))
  files = Files {
    more_rules: "{second},,,midnight,1,1\n{first},,,midnight,1,1",
    payslips: [second, first].map(name => "Ann,2027-01-07,tax,2026-12-26,,0.40,,{name}").join("\n"),
  }

  expect returns.fill_in(files.statement().settlement)
      .map(filed => "{filed.jurisdiction} {filed.withheld}")
    == ["{first} 1", "{second} 0"]
}

test "a name that only looks blank is refused like one that is" {
  blank = "\"{each(Unseen.all).characters}\""
  (files, ending) = each(
    (Files { more_rules: "{blank},,,midnight,1,1" }, "the jurisdiction is blank"),
    (Files { cast: "{blank},Boston,MA,," }, "the performer's name is blank"),
    (Files { cast: "Ann,{blank},MA,," }, "a place needs both a city and a jurisdiction"),
    (Files { limits: "{blank},UK,midnight,4,6,3,everyone" }, "the limit's name is blank"),
  )
  expect refusal(() => { _ = files.tour() }).ends_with(ending)
}

test "a home and a city's rates are found whatever their accents" with scenarios {
  files = Files {
    ..montreal_week,
    more_rules: "CA-QC,MONTREAL,,,90,67.50",
    cast: "Ada,New York,US-NY,,\nLuc,Montreal,CA-QC,,",
    payslips: week_salary("Ada") + week_salary("Luc"),
    limits: "Québec stay,CA-QC,any_part,90,180,75,visitors",
  }

  with_tour(files, () => {
    expect run_command("tour") == printed("""
      {week_heading("Ada")}
      {new_yorker_rows.replace("396.00", "495.00")}

      No day limit is near on the recorded days, 2027-03-01 to 2027-03-06.


      {week_heading("Luc", home: "Montréal (CA-QC)")}
      CA-QC             6     6  1,200.00  0.00  1,200.00            0        0.00
        Montréal        6     6  1,200.00  0.00  1,200.00            0        0.00
      Total             6     6  1,200.00  0.00  1,200.00            0        0.00

      No day limit applies.
      """)
  })
}

test "two rows of rates that differ only in accents are refused" with scenarios {
  more_rules = "CA-QC,Montréal,,,90,67.50\nCA-QC,Montreal,,,95,70"
  with_tour(Files { ..montreal_week, more_rules }, () => {
    expect run_command("tour") == CommandResult {
      exit_code: 1,
      stderr: "tourdays: rules.csv, line 5: an earlier row has rates for the same place and date\n",
    }
  })
}

test "a Turkish name matches its own capitals, in the files and in --performer" with scenarios {
  files = Files {
    ..new_year_week,
    cast: "Ada,New York,US-NY,,\nElif Yılmaz,New York,US-NY,,",
    absences: "elif yilmaz,2026-12-29,2026-12-30,sick,,",
    payslips: "{new_year_salary}\nELİF YILMAZ,2027-01-07,salary,2026-12-28,2027-01-03,1000.00,,",
  }

  with_tour(files, () => {
    expect run_command("tour --performer 'ELİF YILMAZ' --csv returns") == printed("""
      {returns_header}
      Elif Yılmaz,CA-ON,600,0,0
      Elif Yılmaz,US-MA,200,0,0
      Elif Yılmaz,US-NY,200,0,0
      """)
  })
}
