// A command for trying the library's conversions on a road that's given by its options.
import cli
import csv
import io
import roads { Equation, Road }
import staking { Problem, Row }
import stations { Feet, Label, Station }
import unicode
import ./points_file { BadLine, PointsFile }

// Converts between true distances along a road and its stations.
data Options {
  start: Station,             // the station at the road's start, such as 10+00
  length: Feet,               // the road's true length
  equations: List<Equation>,  // an equation, in order along the road. It may have BK and AH
  command: Command,
}

type Command =
  | to_station(feet: Feet)  // print the station and region at a distance
  // print the distance to a station: 12+50 R2, 39+00 BK
  | to_distance(station: Text, region: Text?)
  | regions                              // list the regions
  | stake(interval: Feet, StakeOptions)  // print a staking list, as CSV

data StakeOptions {
  from: Label?,       // where the list begins, if not at the road's start
  to: Label?,         // where it ends, if not at the road's end
  points: cli.File?,  // a CSV file with a station and a name on each line
}

Options is cli.Cli {
  start as "-s --start STATION"
  length as "-l --length FEET"
  equations as "-e --equation BACK=AHEAD"
  command as "COMMAND"
}

StakeOptions is cli.Cli {
  from as "--from STATION", to as "--to STATION", points as "--points FILE"
}

const exit_refused: u8 = 1
const exit_bad_input: u8 = 2

spec fn are_distinct(equations: [Equation]) -> Bool {
  every i in 0..equations.size {
    every earlier in 0..i { equations[earlier] != equations[i] }
  }
}

type GivenTwice { equation: Equation }

// The library accepts a repeated equation, since such a road can exist. On a command line it's more
// likely to have been pasted twice, which would move every later station.
fn read_road(start: Station, length: Feet, equations: [Equation]) -> Road {
  claim succeeds == (are_distinct(equations) and roads.is_road(start, length, equations))

  var seen = Set<Equation>()
  for equation in equations {
    if not seen.add(equation) { fail GivenTwice { equation } }
  }

  Road(start, length, equations)
}

type BadLabel { written: Text }

// A label has a space in it, so it's one argument if it's quoted, and two if it isn't.
fn read_label(station: Str, region: Text?) -> Label {
  written = if region is some(name) { "{station} {name}" } else { "{station}" }
  Label.read(written) else fail BadLabel { written }
}

fn region_table(road: Road) -> Text {
  var rows: List<List<Text>> = [["region", "first station", "last station", "from ft", "to ft"]]
  for index, region in road.regions {
    rows.push([
      "R{index + 1}",
      "{region.first}",
      "{region.last}",
      "{region.begins_at}",
      "{region.ends_at}",
    ])
  }

  unicode.format_table(rows, [:left, :right, :right, :right, :right]).trim_end()
}

table equation_cell(is_ahead: Bool, is_back: Bool) -> Str {
  true  | true  => "AH BK"
  true  | false => "AH"
  false | true  => "BK"
  false | false => ""
}

fn staking_csv(rows: [Row]) -> Text {
  var writer = csv.Writer.for_programs(',', line_ending: :lf)
  writer.write_row(["station", "distance", "step", "run", "equation", "name"])
  for row in rows {
    equation = equation_cell(row.is_ahead, row.is_back)
    name = row.names.join("; ")
    writer.write_row(["{row.label}", "{row.distance}", "{row.step}", "{row.run}", equation, name])
  }

  // Like each other answer, it gets its last line feed when it's printed.
  writer.take_text().trim_suffix("\n")
}

type NoPoints { file_name: Text }

// A file with nothing in it may have been emptied by mistake, as `--points p.csv > p.csv` does.
fn read_points(given: cli.File) -> PointsFile {
  file = points_file.read(io.read(given.path()))
  if file.points.is_empty() and file.unreadable.is_empty() {
    fail NoPoints { file_name: "{given}" }
  }

  file
}

type BadStaking { problems: List<Problem>, file: PointsFile }

fn staking_list(road: Road, interval: Feet, asked: StakeOptions) -> Text {
  file = if asked.points is some(given) { read_points(given) } else { PointsFile {} }

  // The readable lines are converted even if others aren't, so that one run reports them all.
  rows = staking.stake(road, interval, asked.from, asked.to, file.points) catch no_list {
    fail BadStaking { problems: no_list.problems, file }
  }

  if not file.unreadable.is_empty() { fail BadStaking { problems: [], file } }
  staking_csv(rows)
}

fn answer(options: Options) -> Text {
  road = read_road(options.start, options.length, options.equations)
  match options.command {
    :to_station(distance) => "{road.to_station(distance)}"
    :to_distance(station, region) => "{road.to_distance(read_label(station, region))}"
    :regions => region_table(road)
    :stake(interval, asked) => staking_list(road, interval, asked)
  }
}

// `io.report` prints just one line, and a list of candidates has several.
fn report(exit_code: u8, message: Str) -> u8 {
  io.print_error("stations: {message}")
  exit_code
}

fn is_bad_input(problem: Problem) -> Bool {
  match problem {
    :interval_not_above_zero | :too_many_rows => true
    :refused_from(_) | :refused_to(_) | :refused_point(_, _) => false
  }
}

fn report_staking(problems: [Problem], file: PointsFile) -> u8 {
  var bad_lines = copy file.unreadable
  for problem in problems {
    match problem {
      :interval_not_above_zero | :too_many_rows => io.print_error("stations: {problem}")
      :refused_from(refusal) => io.print_error("stations: --from: {refusal}")
      :refused_to(refusal) => io.print_error("stations: --to: {refusal}")
      :refused_point(index, refusal) =>
        bad_lines.push(BadLine { number: file.line_numbers[index], reason: "{refusal}" })
    }
  }

  bad_lines.sort_by(line => line.number)
  for line in bad_lines { io.print_error("line {line.number}: {line.reason}") }

  if file.unreadable.size > 0 or problems.any(is_bad_input) { exit_bad_input } else { exit_refused }
}

fn main() -> u8 {
  // To choose between two starts or two lengths would be a guess.
  options = cli.read<Options>("stations", reject_repeats: true) catch e { return cli.report(e) }
  text = answer(options) catch e {
    return match e {
      roads.Refusal(refusal) => report(exit_refused, "{refusal}")
      roads.OffRoad(off_road) => report(exit_refused, "{off_road}")
      roads.BadRoad(bad_road) => report(exit_bad_input, "{bad_road}")
      GivenTwice(twice) => report(exit_bad_input, "equation {twice.equation} is given twice")
      BadLabel(bad) => report(exit_bad_input, points_file.not_a_station(bad.written))
      io.Error(unread) => report(exit_bad_input, "{unread}")
      NoPoints(empty) => report(exit_bad_input, "{empty.file_name} has no points")
      BadStaking(bad) => report_staking(bad.problems, bad.file)
    }
  }

  Console.print(text)
  0
}
