// What might be typed in a column of the staff's own.
table Note | text: Str {
  empty    | ""
  plain    | "Harbor Foods"
  quoted   | "\"Harbor, \"\"East\"\"\""
  ditto    | "\""
  opening  | "\"Harbor"
  inches   | "5\""
  address  | "\"1 Quay St\nHull\""
}

type Line = blank | sale(before: Note, after: Note)

table Ending | text: Str {
  lf         | "\n"
  crlf       | "\r\n"
  cr         | "\r"
}

test "every line below the header is a record of its own, is blank, or is refused" (
  heading: Note,
  rows: List<(Line, Ending)>,
) {
  var text = "own,id,date,scheme,form,kg,order,{heading.text}\n", expected = List<(Text, Size)>()
  for at, (line, ending) in rows {
    if line is :sale(before, after) {
      text += "{before.text},S{at},2026-01-01,ASC,whole,1,,{after.text}"
      expected.push(("S{at}", text.count("\n") + 1))
    }

    text += ending.text
  }

  var lines = List<Size>()
  sales = parse_table<Sale>(text, [], edit lines) catch _ {
    expect text.has('"') or text.replace("\r\n", "").has('\r')
    return
  }

  expect List.filled_by(sales.size, at => (sales[at].id, lines[at])) == expected
  expect text.lines()[1..].count(line => not line.is_blank()) == sales.size
}
