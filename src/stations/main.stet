// A command for trying the library's conversions on a road that's given by its options.
import cli
import io
import roads { Equation, Road }
import stations { Feet, Label, Station }
import unicode

// Converts between true distances along a road and its stations.
data Options {
  start: Station,             // the station at the road's start, such as 10+00
  length: Feet,               // the road's true length
  equations: List<Equation>,  // an equation, in order along the road
  command: Command,
}

type Command =
  | to_station(feet: Feet)                     // print the station and region at a distance
  | to_distance(station: Text, region: Text?)  // print the distance to a station, such as 12+50 R2
  | regions                                    // list the regions

Options is cli.Cli {
  start as "-s --start STATION"
  length as "-l --length FEET"
  equations as "-e --equation BACK=AHEAD"
  command as "COMMAND"
}

const exit_refused: u8 = 1
const exit_bad_input: u8 = 2

type BadLabel { written: Text }

// A label has a space in it, so it's one argument if it's quoted, and two if it isn't.
fn read_label(station: Str, region: Text?) -> Label {
  written = if region is some(name) { "{station} {name}" } else { "{station}" }
  Label.read(written) else fail BadLabel { written }
}

fn region_table(road: Road) -> Text {
  var rows: List<List<Text>> = [["region", "first station", "last station", "from ft", "to ft"]]
  for index, region in road.regions {
    rows.push([
      "R{index + 1}",
      "{region.first}",
      "{region.last}",
      "{region.begins_at}",
      "{region.ends_at}",
    ])
  }

  unicode.format_table(rows, [:left, :right, :right, :right, :right]).trim_end()
}

fn answer(options: Options) -> Text {
  road = Road(options.start, options.length, options.equations)
  match options.command {
    :to_station(distance) => "{road.to_station(distance)}"
    :to_distance(station, region) => "{road.to_distance(read_label(station, region))}"
    :regions => region_table(road)
  }
}

// `io.report` prints just one line, and a list of candidates has several.
fn report(exit_code: u8, message: Str) -> u8 {
  io.print_error("stations: {message}")
  exit_code
}

fn main() -> u8 {
  // To choose between two starts or two lengths would be a guess.
  options = cli.read<Options>("stations", reject_repeats: true) catch e { return cli.report(e) }
  text = answer(options) catch e {
    return match e {
      roads.Refusal(refusal) => report(exit_refused, "{refusal}")
      roads.OffRoad(off_road) => report(exit_refused, "{off_road}")
      roads.BadRoad(bad_road) => report(exit_bad_input, "{bad_road}")
      BadLabel(bad) => report(
        exit_bad_input,
        "\"{bad.written}\" isn't a station, such as 12+50, 12+50.25 or 12+50 R2",
      )
    }
  }

  Console.print(text)
  0
}
