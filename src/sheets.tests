import ./fixtures { refusal }

data Prop is csv.Csv { name: Text, count: Int? }

fn problem(text: Str) -> Text {
  refusal(() => { _ = read<Prop>("props.csv", text) })
}

test "a spreadsheet's export is read, whatever the order and case of its columns" {
  rows = read<Prop>("props.csv", "\u{feff}Note, COUNT ,Name\r\nold,2, hat \r\n,,\r\n,,cane\r\n")
  expect rows.map(row => (row.source.line, row.cells))
    == [(2, Prop { name: "hat", count: 2 }), (4, Prop { name: "cane", count: none })]
}

test "a mistake is reported with its file and line" {
  expect problem("") == "props.csv, line 1: the header has no column named name"
  expect problem("name,cuont\n") == "props.csv, line 1: the header has no column named count"
  expect problem("name,count\nhat,1\ncane,x\n")
    == "props.csv, line 3: count: must be a whole number"
  expect problem("name,count\nhat,1,000\n").starts_with("props.csv, line 2: ")
}
