// Reads named points from CSV as a spreadsheet saves it: a station and a name on each line.
import csv
import staking { Name, NamedPoint }
import stations { Label }

pub data BadLine { number: Int, reason: Text }

// `points[i]` begins on line `line_numbers[i]`.
pub data PointsFile {
  points: List<NamedPoint> = [],
  line_numbers: List<Int> = [],
  unreadable: List<BadLine> = [],
}

type Unreadable { reason: Text }

// What `utf8_lossy` puts in place of bytes that aren't UTF-8.
const replacement_char = "\u{fffd}"

// Carries on past a bad line, so that all of them can be reported. Only broken quoting stops it,
// since there's then no telling where the next line begins.
pub fn read(bytes: [u8]) -> PointsFile {
  is_utf8 = bytes.utf8() is not none
  leniency = csv.Leniency { trim_around_quotes: true, allow_lone_cr: true }
  text = csv.repair(bytes.utf8_lossy(), ',', leniency)

  var file = PointsFile {}, reader = csv.reader(text, ',')
  loop {
    has_row = reader.next() catch broken {
      // A quote that isn't closed may only be noticed at a later one, so this blames the row's
      // first line.
      file.unreadable.push(BadLine { number: reader.line, reason: "{broken.kind.message()}" })
      break
    }

    if not has_row { break }
    if reader.row.all(cell => cell.is_blank()) { continue }

    point = read_point(reader.row, is_utf8) catch e {
      file.unreadable.push(BadLine { number: reader.line, reason: e.reason })
      continue
    }

    file.points.push(point)
    file.line_numbers.push(reader.line)
  }

  file
}

fn read_point(cells: [Text], is_file_utf8: Bool) -> NamedPoint fails Unreadable {
  if not is_file_utf8 and cells.any(cell => cell.contains(replacement_char)) {
    fail Unreadable { reason: "it isn't UTF-8 text" }
  }

  written = cells[0].trim()
  label = Label.read(written) else fail Unreadable { reason: not_a_station(written) }
  name = Name.of((cells.get(1) else "").trim())
    else fail Unreadable { reason: "{label} has no name" }

  // A spreadsheet pads a row with empty cells, but to drop any other could lose part of the name.
  if not cells[2..].all(cell => cell.is_blank()) {
    fail Unreadable {
      reason: "it has more than a station and a name, so quote a name that has a comma",
    }
  }

  NamedPoint { label, name }
}

pub fn not_a_station(written: Str) -> Text {
  "\"{written}\" isn't a station, such as 12+50, 12+50.25 or 12+50 R2"
}
