// The pieces of a hand-typed file. Any of them may follow any other, so quotes are often left open.
table Piece    | text: Str {
  station      | "12+50,"
  point        | "39+00 BK,Sign"
  quoted_point | `13+00,"Pipe, 24"""`
  word         | "Nail"
  quote        | `"`
  comma        | ","
  space        | " "
}

table Ending | text: Str {
  lf         | "\n"
  cr_lf      | "\r\n"
  cr         | "\r"
}

fn has_only_empty_cells(line: Str) -> Bool {
  line.replace(" ", "").split(',').all(cell => cell == "" or cell == `""`)
}

test "each line that isn't blank is one point or one bad line, whatever is around it" (
  lines: List<(List<Piece>, Ending)>,
) {
  var text = "10+00,Start\n", expected = read(text), number = 1
  for (pieces, ending) in lines {
    line = pieces.map(piece => "{piece.text}").join("")
    completes_cr_lf = text.ends_with("\r") and line == "" and ending is :lf
    if not completes_cr_lf { number += 1 }
    text += line + ending.text
    if has_only_empty_cells(line) { continue }

    alone = read(line)
    expect alone.points.size + alone.unreadable.size == 1
    for bad in alone.unreadable { expected.unreadable.push(BadLine { ..bad, number }) }
    for point in alone.points {
      expected.points.push(point)
      expected.line_numbers.push(number)
    }
  }

  expect read(text) == expected
}
