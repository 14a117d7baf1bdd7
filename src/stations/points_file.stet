// Reads named points from CSV as a spreadsheet saves it: a station and a name on each line.
import cli
import csv
import io
import staking { Name, NamedPoint }
import ./input { BadInput }

pub data BadLine { number: Int, reason: Text }

// `points[i]` is on line `line_numbers[i]`.
pub data PointsFile {
  points: List<NamedPoint> = [],
  line_numbers: List<Int> = [],
  unreadable: List<BadLine> = [],
}

const byte_order_mark = "\u{feff}"

// What `utf8_lossy` puts in place of bytes that aren't UTF-8.
const replacement_char = "\u{fffd}"

// A file with nothing in it may have been emptied by mistake, as `--points p.csv > p.csv` does.
pub fn read(given: cli.File) -> PointsFile {
  file = parse(io.read(given.path()))
  if file.points.is_empty() and file.unreadable.is_empty() {
    fail BadInput { message: "{given} has no points" }
  }

  file
}

// Carries on past a bad line, so that all of them can be reported.
fn parse(bytes: [u8]) -> PointsFile {
  is_utf8 = bytes.utf8() is not none
  text = bytes.utf8_lossy().replace("\r\n", "\n").replace("\r", "\n")

  // Each line is read by itself, since in CSV an open quote would swallow the lines after it.
  var file = PointsFile {}, number = 0
  for line in text.trim_prefix(byte_order_mark).split('\n') {
    number += 1
    if line.is_blank() { continue }

    found = read_line(line, is_utf8) catch e {
      file.unreadable.push(BadLine { number, reason: e.message })
      continue
    }

    file.points.push(found else continue)
    file.line_numbers.push(number)
  }

  file
}

// Returns none for a row of empty cells.
fn read_line(line: Str, is_file_utf8: Bool) -> NamedPoint? fails BadInput {
  // The line feed keeps csv from dropping a byte order mark that isn't at the file's start.
  text = csv.repair("\n{line}", ',', csv.Leniency { trim_around_quotes: true })
  var reader = csv.reader(text, ',')
  has_row = reader.next() catch broken { fail BadInput { message: "{broken.kind.message()}" } }
  if not has_row or reader.row.all(cell => cell.is_blank()) { return none }
  read_point(reader.row, is_file_utf8)
}

fn read_point(cells: [Text], is_file_utf8: Bool) -> NamedPoint fails BadInput {
  if not is_file_utf8 and cells.any(cell => cell.contains(replacement_char)) {
    fail BadInput { message: "it isn't UTF-8 text" }
  }

  label = input.read_label(cells[0].trim())
  name = Name.of((cells.get(1) else "").trim())
    else fail BadInput { message: "{label} has no name" }

  // A spreadsheet pads a row with empty cells, but to drop any other could lose part of the name.
  if not cells[2..].all(cell => cell.is_blank()) {
    fail BadInput {
      message: "it has more than a station and a name, so quote a name that has a comma",
    }
  }

  NamedPoint { label, name }
}
