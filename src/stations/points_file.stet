// Reads named points from CSV as a spreadsheet saves it: a station and a name on each line.
import cli
import csv
import io
import staking { Name, NamedPoint }
import ./input { BadInput }

pub data BadLine { number: Int, reason: Text }

// `stake` takes a list of bare points. To copy them out of a list of numbered ones made a long file
// up to 30% slower, so their numbers are kept beside them, behind `add_point` and `line_of_point`.
pub type PointsFile {
  pub readonly points: List<NamedPoint> = [],
  line_numbers: List<Int> = [],
  pub readonly unreadable: List<BadLine> = [],
}
  claim @line_numbers.size == @points.size

pub fn PointsFile.empty() -> PointsFile { PointsFile {} }

fn PointsFile.add_point(edit self, take point: NamedPoint, line_number: Int) {
  @points.push(point)
  @line_numbers.push(line_number)
}

// Returns the number of the line that `points[index]` is on.
pub fn PointsFile.line_of_point(self, index: Int) -> Int { @line_numbers[index] }

const byte_order_mark = "\u{feff}"

// What `utf8_lossy` puts in place of bytes that aren't UTF-8.
const replacement_char = "\u{fffd}"

// A file with nothing in it may have been emptied by mistake, as `--points p.csv > p.csv` does.
pub fn read(given: cli.File) -> PointsFile {
  file = parse(io.read(given.path()))
  if file.points.is_empty() and file.unreadable.is_empty() {
    fail BadInput { message: "{given} has no points" }
  }

  file
}

// Carries on past a bad line, so that all of them can be reported.
fn parse(bytes: [u8]) -> PointsFile {
  is_utf8 = bytes.utf8() is not none
  text = bytes.utf8_lossy().replace("\r\n", "\n").replace("\r", "\n")

  // Each line is read by itself, since in CSV an open quote would swallow the lines after it.
  var file = PointsFile {}, number = 0
  for line in text.trim_prefix(byte_order_mark).split('\n') {
    number += 1

    // Bad bytes are U+FFFD by now. A UTF-8 file may really hold that character, but in any other
    // file it can't be told from them, so a line that really holds it is reported too.
    has_bad_bytes = not is_utf8 and line.contains(replacement_char)
    found = read_line(line, has_bad_bytes) catch e {
      file.unreadable.push(BadLine { number, reason: e.message })
      continue
    }

    file.add_point(found else continue, number)
  }

  file
}

// Returns none for a blank line, which is one with no text in any cell.
fn read_line(line: Str, has_bad_bytes: Bool) -> NamedPoint? fails BadInput {
  if line.is_blank() { return none }  // This only saves the time of splitting it into cells.

  // The line feed keeps csv from dropping a byte order mark that isn't at the file's start.
  text = csv.repair("\n{line}", ',', csv.Leniency { trim_around_quotes: true })
  var reader = csv.reader(text, ',')
  has_row = reader.next() catch broken { fail BadInput { message: "{broken.kind.message()}" } }
  if not has_row or reader.row.all(cell => cell.is_blank()) { return none }
  if has_bad_bytes { fail BadInput { message: "it isn't UTF-8 text" } }
  read_point(reader.row)
}

fn read_point(cells: [Text]) -> NamedPoint fails BadInput {
  label = input.read_label(cells[0].trim())
  name = Name.of((cells.get(1) else "").trim())
    else fail BadInput { message: "{label} has no name" }

  // A spreadsheet pads a row with empty cells, but to drop any other could lose part of the name.
  if not cells[2..].all(cell => cell.is_blank()) {
    fail BadInput {
      message: "it has more than a station and a name, so quote a name that has a comma",
    }
  }

  NamedPoint { label, name }
}
