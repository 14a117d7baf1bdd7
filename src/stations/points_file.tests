// What `stake --points` makes of a file: its points, its lines, and those that it reports.
import server/scenarios { run_command, write_file }
import ./main { ask, ask_with_points, failed, in_gap, listed, bad_station, reported, with_tool }

const short_stretch = "100 --from 12+00 --to 13+00"
const no_points = "points.csv has no points"

// The pieces of a hand-typed file. Any of them may follow any other, so quotes are often left open.
table Piece    | text: Str {
  station      | "12+50,"
  point        | "39+00 BK,Sign"
  quoted_point | `13+00,"Pipe, 24"""`
  word         | "Nail"
  quote        | `"`
  comma        | ","
  space        | " "
}

table Ending | text: Str {
  lf         | "\n"
  cr_lf      | "\r\n"
  cr         | "\r"
}

fn has_only_empty_cells(line: Str) -> Bool {
  line.replace(" ", "").split(',').all(cell => cell == "" or cell == `""`)
}

// The pieces of a file that has only blank lines.
table Filler     | text: Str {
  comma          | ","
  space          | " "
  tab            | "\t"
  no_break_space | "\u{a0}"
  quoted_cell    | `," ",`
  lf             | "\n"
  cr             | "\r"
}

// Good files

test "named points get rows, however a spreadsheet ends their lines" with scenarios {
  lines = [
    `38+25 R3,"Culvert, 24"""`,
    "39+10 R2, PC",
    "12+50,Sign",
    "",
    "38+00 R3,Nail",
    "39+10R2,Inlet",
  ]
  rows = [
    "39+00.00 R2,2400.00,0.00,0.00,,",
    "39+10.00 R2,2410.00,10.00,10.00,,PC; Inlet",
    "40+00.00 R2,2500.00,90.00,100.00,BK,Nail",
    "38+00.00 R3,2500.00,0.00,100.00,AH,Nail",
    `38+25.00 R3,2525.00,25.00,125.00,,"Culvert, 24"""`,
    "39+00.00 R3,2600.00,75.00,200.00,,",
  ]

  with_tool(() => {
    for (mark, ending) in [("", "\n"), ("\u{feff}", "\r\n"), ("", "\r")] {
      for last_ending in [ending, ""] {
        file = "{mark}{lines.join(ending)}{last_ending}"
        expect ask_with_points("100 --from '39+00 R2' --to '39+00 R3'", file)
          == listed(rows.join("\n"))
      }
    }
  })
}

test "padding is dropped from a points file, and the names are otherwise kept" with scenarios {
  with_tool(() => {
    for (file, cell) in [
      (",\n \n , ,\n 12+50 , Sign ,,\n", "Sign"),
      ("\u{feff}\"12+50\", \" Pipe, east \" \n", `"Pipe, east"`),
      ("12+50,Nail\n12+50 R1,Nail\n", "Nail; Nail"),
      ("12+50,=Ø \u{fffd}\n", "=Ø \u{fffd}"),
    ] {
      expect ask_with_points("50 --from 12+50 --to 12+50", file)
        == listed("12+50.00 R1,250.00,0.00,0.00,,{cell}")
    }
  })
}

test "tabs around a cell are dropped like spaces, but a no-break space isn't" with scenarios {
  file = "\t12+50\t,\tSign\t\n12+60,\t\"Pipe, east\"\t\n"
  rows = [
    "12+00.00 R1,200.00,0.00,0.00,,",
    "12+50.00 R1,250.00,50.00,50.00,,Sign",
    `12+60.00 R1,260.00,10.00,60.00,,"Pipe, east"`,
    "13+00.00 R1,300.00,40.00,100.00,,",
  ]

  with_tool(() => {
    expect ask_with_points(short_stretch, file) == listed(rows.join("\n"))
    expect ask_with_points(short_stretch, "12+50\u{a0},Sign\n")
      == reported(2, ["line 1: \"12+50\u{a0}\" {bad_station}"])
  })
}

// Where a line begins and ends

test "each line that isn't blank is one point or one bad line, whatever is around it" (
  lines: List<(List<Piece>, Ending)>,
) {
  var text = "10+00,Start\n", expected = parse(text), number = 1
  for (pieces, ending) in lines {
    line = pieces.map(piece => "{piece.text}").join("")
    completes_cr_lf = text.ends_with("\r") and line == "" and ending is :lf
    if not completes_cr_lf { number += 1 }
    text += line + ending.text
    if has_only_empty_cells(line) { continue }

    alone = parse(line)
    expect alone.points.size + alone.unreadable.size == 1
    for bad in alone.unreadable { expected.unreadable.push(BadLine { ..bad, number }) }
    for point in alone.points {
      expected.points.push(point)
      expected.line_numbers.push(number)
    }
  }

  expect parse(text) == expected
}

test "one file may end its lines in LF, CR and CR LF" with scenarios {
  rows = [
    "12+00.00 R1,200.00,0.00,0.00,,",
    "12+50.00 R1,250.00,50.00,50.00,,Culvert",
    `12+60.00 R1,260.00,10.00,60.00,,""""`,
    `12+70.00 R1,270.00,10.00,70.00,,"Pipe, 24"""`,
    "13+00.00 R1,300.00,30.00,100.00,,",
  ]

  with_tool(() => {
    expect ask_with_points(short_stretch, "12+50,a\n13+00,b\r14+00\n")
      == reported(2, ["line 3: 14+00.00 has no name"])

    file = "12+50,Culvert\n" + `12+60,""""` + "\r" + `12+70,"Pipe, 24"""` + "\r\n"
    expect ask_with_points(short_stretch, file) == listed(rows.join("\n"))
  })
}

test "a byte order mark is dropped only at the file's start" with scenarios {
  with_tool(() => {
    expect ask_with_points("50", "\u{feff}12+50,\"Pipe\n\u{feff}12+60,Sign\n")
      == reported(2, ["line 1: a quote isn't closed", "line 2: \"\u{feff}12+60\" {bad_station}"])
    expect ask_with_points("50", "\n\u{feff}12+60,Sign\n")
      == reported(2, ["line 2: \"\u{feff}12+60\" {bad_station}"])
  })
}

// Broken quoting

test "each kind of broken quoting makes just its own line unreadable" with scenarios {
  with_tool(() => {
    for (name, kind) in [
      (`"Pipe`, csv.ErrorKind.unclosed_quote),
      (`24" pipe`, csv.ErrorKind.bare_quote),
      (`"Big" pipe`, csv.ErrorKind.text_after_quote),
    ] {
      expect ask_with_points("50", "22+00,Inlet\n\n12+50,{name}\n12+75, \"Inlet\"\n22+00,Sign\n")
        == reported(2, ["line 1: {in_gap}", "line 3: {kind.message()}", "line 5: {in_gap}"])
    }
  })
}

test "a quote on a later line doesn't close an open one, though it would in CSV" with scenarios {
  with_tool(() => {
    // A spreadsheet saves a name of two lines like this.
    for ending in ["\n", "\r\n", "\r"] {
      expect ask_with_points("50", "12+50,\"Two{ending}lines\"\r\r22+00,Inlet\r") == reported(2, [
        "line 1: a quote isn't closed",
        "line 2: an unquoted cell contains a quote",
        "line 4: {in_gap}",
      ])
    }

    // These ditto marks would make one name, and lose the stake at 12+70.
    expect ask_with_points(short_stretch, "12+50,Culvert\n12+60,\"\n12+70,\"\n")
      == reported(2, ["line 2: a quote isn't closed", "line 3: a quote isn't closed"])

    // The inch mark would close the first quote, and swallow the good line between them.
    file = "12+50,\"Culvert\n12+60,Inlet\n12+70,Pipe 24\"\n22+00,Sign\n"
    expect ask_with_points(short_stretch, file) == reported(2, [
      "line 1: a quote isn't closed",
      "line 3: an unquoted cell contains a quote",
      "line 4: {in_gap}",
    ])
  })
}

// Files that aren't UTF-8

test "a line that really holds U+FFFD is reported too, if another isn't UTF-8" with scenarios {
  with_tool(() => {
    expect ask_with_points("50", concat(["12+50,\u{fffd}\n12+60,Sign\n12+70,", [0xd8]]))
      == reported(2, ["line 1: it isn't UTF-8 text", "line 3: it isn't UTF-8 text"])
  })
}

test "bad bytes are reported in place of a bad station, but not of broken quoting" with scenarios {
  with_tool(() => {
    expect ask_with_points("50", concat(["12+5,", [0xd8], "\n12+60,\"", [0xd8]]))
      == reported(2, ["line 1: it isn't UTF-8 text", "line 2: a quote isn't closed"])
  })
}

// Reporting bad lines

test "an unreadable line or file alone stops the list" with scenarios {
  with_tool(() => {
    expect ask_with_points("50", "12+50\n") == reported(2, ["line 1: 12+50.00 has no name"])
    expect ask("stake 50 --points missing.csv")
      == failed(2, "\"missing.csv\": no such file or folder")
  })
}

test "every bad line is reported, against the whole road" with scenarios {
  stretch = "100 --from 30+00 --to '39+50 R2'"
  file = "31+00,Sign\n39+00,Culvert\n\n22+00,Inlet\n"
  refusals = """
    line 2: 39+00.00 names 2 points, so it needs a region:
      39+00.00 R2 at 2400.00 ft
      39+00.00 R3 at 2600.00 ft
    line 4: {in_gap}
    """
  with_tool(() => {
    expect ask_with_points(stretch, file) == reported(1, [refusals])
    expect ask_with_points(stretch, "{file}12+5,Nail\n")
      == reported(2, [refusals, "line 5: \"12+5\" {bad_station}"])
  })
}

test "unreadable and refused lines are reported in the file's order" with scenarios {
  text =
    "Station,Name\n12+50,\"Two\nlines\"\n22+00,Inlet\n12+50\n12+50, \n,Sign\n12+50,Pipe, east\n"
  with_tool(() => {
    expect ask_with_points("50", concat([text, "12+50,", [0xd8], "\n22+00,Inlet\n"]))
      == reported(2, [
        "line 1: \"Station\" {bad_station}",
        "line 2: a quote isn't closed",
        "line 3: an unquoted cell contains a quote",
        "line 4: {in_gap}",
        "line 5: 12+50.00 has no name",
        "line 6: 12+50.00 has no name",
        "line 7: \"\" {bad_station}",
        "line 8: it has more than a station and a name, so quote a name that has a comma",
        "line 9: it isn't UTF-8 text",
        "line 10: {in_gap}",
      ])
  })
}

test "a refused end doesn't hide a bad line, or its exit code" with scenarios {
  with_tool(() => {
    expect ask_with_points("50 --to 22+00", "22+00,Inlet\n")
      == reported(1, ["stations: --to: {in_gap}", "line 1: {in_gap}"])
    expect ask_with_points("50 --to 22+00", "12+50\n")
      == reported(2, ["stations: --to: {in_gap}", "line 1: 12+50.00 has no name"])
  })
}

// Files with no points

test "an empty points file doesn't pass for a good one" with scenarios {
  with_tool(() => {
    for file in ["", "\u{feff}", "\n,,\n"] {
      expect ask_with_points(short_stretch, file) == failed(2, no_points)
    }

    expect ask_with_points(short_stretch, "12+5,Sign\n")
      == reported(2, ["line 1: \"12+5\" {bad_station}"])
    expect ask_with_points(short_stretch, "30+00,Sign\n")
      == listed("12+00.00 R1,200.00,0.00,0.00,,\n13+00.00 R1,300.00,100.00,100.00,,")
  })
}

test "a file is reported alone as having no points, until it has a line that isn't blank" (
  fillers: List<Filler>,
  has_byte_order_mark: Bool,
) with scenarios {
  var blank: Text = if has_byte_order_mark { "\u{feff}" } else { "" }
  for filler in fillers { blank += filler.text }
  with_tool(() => {
    for options in [short_stretch, "0 --from 22+00 --to 39+00"] {
      expect ask_with_points(options, blank) == failed(2, no_points)
    }

    expect ask_with_points(short_stretch, "{blank}\n30+00,Sign") == ask("stake {short_stretch}")
  })
}

test "a fault of the road is reported in place of an empty file" with scenarios {
  with_tool(() => {
    write_file("p.csv", "")
    expect run_command("--start 10+00 --length 500 -e 20+00=25+00 stake 100 --points p.csv")
      == failed(2, "equation 20+00.00=25+00.00 is never reached: the road ends first")
  })
}
