// A command for trying the library's conversions on a road that's given by its options.
import cli
import csv
import io
import roads { Equation, Road }
import staking { Problem, Row }
import stations { Feet, Label, Station }
import unicode
import ./input { BadInput }
import ./points_file { BadLine, PointsFile }

// Converts between true distances along a road and its stations.
data Options {
  start: Station,             // the station at the road's start, such as 10+00
  length: Feet,               // the road's true length
  equations: List<Equation>,  // an equation, in order along the road. It may have BK and AH
  command: Command,
}

type Command =
  | to_station(feet: Feet)  // print the station and region at a distance
  // print the distance to a station: 12+50 R2, 39+00 BK
  | to_distance(station: Text, region: Text?)
  | regions                              // list the regions
  | stake(interval: Feet, StakeOptions)  // print a staking list, as CSV

data StakeOptions {
  from: Label?,       // where the list begins, if not at the road's start
  to: Label?,         // where it ends, if not at the road's end
  points: cli.File?,  // a CSV file with a station and a name on each line
}

Options is cli.Cli {
  start as "-s --start STATION"
  length as "-l --length FEET"
  equations as "-e --equation BACK=AHEAD"
  command as "COMMAND"
}

StakeOptions is cli.Cli {
  from as "--from STATION", to as "--to STATION", points as "--points FILE"
}

const exit_refused: u8 = 1
const exit_bad_input: u8 = 2

spec fn are_distinct(equations: [Equation]) -> Bool {
  every i in 0..equations.size {
    every earlier in 0..i { equations[earlier] != equations[i] }
  }
}

// The library accepts a repeated equation, since such a road can exist. On a command line it's more
// likely to have been pasted twice, which would move every later station.
fn make_road(start: Station, length: Feet, equations: [Equation]) -> Road {
  claim succeeds == (are_distinct(equations) and roads.is_road(start, length, equations))

  var seen = Set<Equation>()
  for equation in equations {
    if not seen.add(equation) {
      fail BadInput { message: "equation {equation} is given twice" }
    }
  }

  Road(start, length, equations)
}

// A label has a space in it, so it's one argument if it's quoted, and two if it isn't.
fn label_from_arguments(station: Str, region_or_mark: Text?) -> Label {
  input.read_label(if region_or_mark is some(suffix) { "{station} {suffix}" } else { "{station}" })
}

fn region_table(road: Road) -> Text {
  var rows: List<List<Text>> = [["region", "first station", "last station", "from ft", "to ft"]]
  for index, region in road.regions {
    rows.push([
      "R{index + 1}",
      "{region.first}",
      "{region.last}",
      "{region.begins_at}",
      "{region.ends_at}",
    ])
  }

  unicode.format_table(rows, [:left, :right, :right, :right, :right]).trim_end()
}

table equation_cell(is_ahead: Bool, is_back: Bool) -> Str {
  true  | true  => "AH BK"
  true  | false => "AH"
  false | true  => "BK"
  false | false => ""
}

fn staking_csv(rows: [Row]) -> Text {
  var writer = csv.Writer.for_programs(',', line_ending: :lf)
  writer.write_row(["station", "distance", "step", "run", "equation", "name"])
  for row in rows {
    equation = equation_cell(row.is_ahead, row.is_back)
    name = row.names.join("; ")
    writer.write_row(["{row.label}", "{row.distance}", "{row.step}", "{row.run}", equation, name])
  }

  // Like each other answer, it gets its last line feed when it's printed.
  writer.take_text().trim_suffix("\n")
}

type BadStaking { problems: List<Problem>, file: PointsFile }

fn staking_list(road: Road, interval: Feet, asked: StakeOptions) -> Text {
  file = if asked.points is some(given) { points_file.read(given) } else { PointsFile.empty() }

  // The readable lines are converted even if others aren't, so that one run reports them all.
  rows = staking.stake(road, interval, asked.from, asked.to, file.points) catch no_list {
    fail BadStaking { problems: no_list.problems, file }
  }

  if not file.unreadable.is_empty() { fail BadStaking { problems: [], file } }
  staking_csv(rows)
}

fn answer(options: Options) -> Text {
  road = make_road(options.start, options.length, options.equations)
  match options.command {
    :to_station(distance) => "{road.to_station(distance)}"
    :to_distance(station, region_or_mark) =>
      "{road.to_distance(label_from_arguments(station, region_or_mark))}"
    :regions => region_table(road)
    :stake(interval, asked) => staking_list(road, interval, asked)
  }
}

// `io.report` prints just one line, and a list of candidates has several.
fn report(exit_code: u8, messages: [Text], bad_lines: [BadLine] = []) -> u8 {
  for message in messages { io.print_error("stations: {message}") }
  for line in bad_lines { io.print_error("line {line.number}: {line.reason}") }
  exit_code
}

fn is_bad_input(problem: Problem) -> Bool {
  match problem {
    :interval_not_above_zero | :too_many_rows => true
    :refused_from(_) | :refused_to(_) | :refused_point(_, _) => false
  }
}

fn report_staking(problems: [Problem], file: PointsFile) -> u8 {
  var messages = List<Text>(), bad_lines = copy file.unreadable
  for problem in problems {
    match problem {
      :interval_not_above_zero | :too_many_rows => messages.push("{problem}")
      :refused_from(refusal) => messages.push("--from: {refusal}")
      :refused_to(refusal) => messages.push("--to: {refusal}")
      :refused_point(index, refusal) =>
        bad_lines.push(BadLine { number: file.line_of_point(index), reason: "{refusal}" })
    }
  }

  bad_lines.sort_by(line => line.number)
  has_bad_input = file.unreadable.size > 0 or problems.any(is_bad_input)
  report(if has_bad_input { exit_bad_input } else { exit_refused }, messages, bad_lines)
}

fn main() -> u8 {
  // To choose between two starts or two lengths would be a guess.
  options = cli.read<Options>("stations", reject_repeats: true) catch e { return cli.report(e) }
  text = answer(options) catch e {
    return match e {
      roads.Refusal(refusal) => report(exit_refused, ["{refusal}"])
      roads.OffRoad(off_road) => report(exit_refused, ["{off_road}"])
      roads.BadRoad(bad_road) => report(exit_bad_input, ["{bad_road}"])
      BadInput(bad) => report(exit_bad_input, [bad.message])
      io.Error(unread) => report(exit_bad_input, ["{unread}"])
      BadStaking(bad) => report_staking(bad.problems, bad.file)
    }
  }

  Console.print(text)
  0
}
