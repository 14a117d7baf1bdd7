// Runs the real main on a simulated machine, for the other .tests files in this folder.
import server/scenarios { CommandResult, run_command, write_file }
import /walk { Legs, NearZero, Plan, Stake, label_of, station_of }

// This road has a gap from 20+00 to 25+00, and then an overlap from 38+00 to 40+00.
const sample_options = "--start 10+00 --length 4000 -e 20+00=25+00 -e 40+00=38+00"

pub const bad_station = "isn't a station, such as 12+50, 12+50.25 or 12+50 R2"
pub const in_gap = "22+00.00 is in the gap left by equation 20+00.00=25+00.00"

pub fn with_tool(scene: fn()) { scenarios.run(main, autostart: false, scene) }

pub fn ask(question: Str) -> CommandResult { run_command("{sample_options} {question}") }

pub fn ask_with_points(options: Str, contents: [u8]) -> CommandResult {
  write_file("points.csv", contents)
  ask("stake {options} --points points.csv")
}

pub fn printed(text: Str) -> CommandResult { CommandResult { stdout: "{text}\n" } }

// A staking list, below its heading.
pub fn listed(rows: Str) -> CommandResult {
  printed("station,distance,step,run,equation,name\n{rows}")
}

// A failure with one message, after the command's name.
pub fn failed(exit_code: u8, message: Str) -> CommandResult {
  CommandResult { exit_code, stderr: "stations: {message}\n" }
}

// A failure with just these lines.
pub fn reported(exit_code: u8, lines: [Str]) -> CommandResult {
  CommandResult { exit_code, stderr: "{lines.join("\n")}\n" }
}

test "it converts both ways" with scenarios {
  with_tool(() => {
    expect ask("to-station 250.5") == printed("12+50.50 R1")
    expect ask("to-distance 12+50.5") == printed("250.50")
    expect ask("to-station 2500") == printed("38+00.00 R3")
    expect run_command("-s -1+00 -l 300 -e -0+50=2+00 to-distance -0+75") == printed("25.00")
  })
}

test "a label may be one argument or two" with scenarios {
  with_tool(() => {
    for label in ["38+00.00 R3", "'38+00.00 R3'", "38+00R3"] {
      expect ask("to-distance {label}") == printed("2500.00")
    }
  })
}

test "a mark may be in the station's argument, or be a second one" with scenarios {
  with_tool(() => {
    for (label, distance) in [
      ("20+00 BK", "1000.00"),
      ("25+00 AH", "1000.00"),
      ("'40+00 BK'", "2500.00"),
      ("38+00AH", "2500.00"),
      ("39+00 BK", "2400.00"),
      ("39+00 AH", "2600.00"),
      ("38+00 BK", "2300.00"),
      ("40+00 AH", "2700.00"),
    ] {
      expect ask("to-distance {label}") == printed(distance)
    }
  })
}

test "a marked station that names no point exits with 1" with scenarios {
  with_tool(() => {
    for (label, reason) in [
      ("12+50 BK", "no equation spans 12+50.00, so it can't be marked BK"),
      ("37+99.99 BK", "no equation spans 37+99.99, so it can't be marked BK"),
      ("40+00.01 AH", "no equation spans 40+00.01, so it can't be marked AH"),
      ("22+00 BK", "22+00.00 isn't in R1, which runs from 10+00.00 to 20+00.00"),
      ("25+00 BK", "25+00.00 isn't in R1, which runs from 10+00.00 to 20+00.00"),
      ("20+00 AH", "20+00.00 isn't in R2, which runs from 25+00.00 to 40+00.00"),
    ] {
      expect ask("to-distance {label}") == failed(1, reason)
    }
  })
}

test "a mark doesn't reach past the end of a road that ends in an overlap" with scenarios {
  command = "--start 0+00 --length 1050 -e 10+00=8+00 to-distance"
  with_tool(() => {
    expect run_command("{command} 9+00 BK") == printed("900.00")
    expect run_command("{command} 8+50 AH") == printed("1050.00")
    expect run_command("{command} 9+00 AH")
      == failed(1, "9+00.00 isn't in R2, which runs from 8+00.00 to 8+50.00")
  })
}

test "a mark that's misspelled, doubled or in --start exits with 2" with scenarios {
  with_tool(() => {
    expect ask("to-distance 39+00 bk") == failed(2, "\"39+00 bk\" {bad_station}")
    expect ask("to-distance '39+00 R2' BK") == failed(2, "\"39+00 R2 BK\" {bad_station}")
    expect ask("to-distance '39+00 AH BK'") == failed(2, "\"39+00 AH BK\" {bad_station}")
    expect run_command("--start '10+00 AH' --length 100 regions")
      == failed(2, "--start must be a station, such as 12+50 or 12+50.25 (see --help)")
    expect ask("-e 45+00AH=46+00AH regions")
      == failed(2, "--equation must be two stations, BACK=AHEAD, such as 20+00=25+00 (see --help)")
  })
}

test "it lists the regions" with scenarios {
  table_text = """
    region  first station  last station  from ft    to ft
    R1           10+00.00      20+00.00     0.00  1000.00
    R2           25+00.00      40+00.00  1000.00  2500.00
    R3           38+00.00      53+00.00  2500.00  4000.00
    """
  with_tool(() => { expect ask("regions") == printed(table_text) })
}

test "an ambiguous station prints no distance, and lists its candidates" with scenarios {
  message = """
    39+00.00 names 2 points, so it needs a region:
      39+00.00 R2 at 2400.00 ft
      39+00.00 R3 at 2600.00 ft
    """
  with_tool(() => { expect ask("to-distance 39+00") == failed(1, message) })
}

test "what isn't on the road exits with 1" with scenarios {
  with_tool(() => {
    expect ask("to-distance 22+00")
      == failed(1, "22+00.00 is in the gap left by equation 20+00.00=25+00.00")
    expect ask("to-station -1")
      == failed(1, "-1.00 ft is off the road, which runs from 0.00 to 4000.00 ft")
  })
}

test "a road that can't exist exits with 2" with scenarios {
  with_tool(() => {
    expect ask("-e 30+00=0+00 regions") == failed(
      2,
      "equation 30+00.00=0+00.00 is never reached: it has to end R3, which begins at 38+00.00",
    )
    expect ask("-e 60+00=0+00 regions")
      == failed(2, "equation 60+00.00=0+00.00 is never reached: the road ends first")
    expect run_command("-s 0+00 -l -5 regions") == failed(2, "a road's length can't be negative")
    expect run_command("-s 922337203685477+58.07 -l 0.01 regions")
      == failed(2, "the station at the road's end is too large to hold")
  })
}

test "what can't be read exactly exits with 2" with scenarios {
  with_tool(() => {
    expect ask("to-distance 12+50 R1 R2").exit_code == 2
    expect ask("to-distance 12+50R1 R2")
      == failed(2, "\"12+50R1 R2\" isn't a station, such as 12+50, 12+50.25 or 12+50 R2")
    expect ask("to-station 1.005")
      == failed(2, "FEET has to be a number with at most 2 decimal places (see --help)")
    expect ask("-e 45+00 regions")
      == failed(2, "--equation must be two stations, BACK=AHEAD, such as 20+00=25+00 (see --help)")
  })
}

test "a second start or length is refused, wherever it's given" with scenarios {
  with_tool(() => {
    for (name, extra) in [
      ("--start", "--start 11+00"),
      ("--start", "-s 11+00"),
      ("--length", "--length=9000"),
      ("--length", "-l 9000"),
    ] {
      refused = failed(2, "{name} was given twice (see --help)")
      expect ask("{extra} to-distance 12+50") == refused
      expect ask("to-distance 12+50 {extra}") == refused
    }
  })
}

test "an equation that's pasted twice is refused" with scenarios {
  command = "--start 0+00 --length 3000 to-distance 15+00 -e 10+00=8+00"
  with_tool(() => {
    expect run_command("{command} -e 10+00=9+00") == printed("1800.00")
    for rest in ["-e 10+00=8+00", "-e 9+00=9+50 -e 10+00.00=8+00", "-e 8+00AH=10+00BK"] {
      expect run_command("{command} {rest}")
        == failed(2, "equation 10+00.00=8+00.00 is given twice")
    }
  })
}

fn ask_past(equation: Str) -> CommandResult {
  run_command("--start 10+00 --length 4000 -e '{equation}' -e 40+00=38+00 to-distance 30+00")
}

test "an equation's marks say which side is which" with scenarios {
  with_tool(() => {
    for equation in ["25+00 AH = 20+00 BK", "20+00 BK = 25+00 AH", "25+00AH=20+00BK"] {
      expect ask_past(equation) == printed("1500.00")
    }

    expect ask_past("25+00=20+00") == printed("2500.00")
  })
}

test "an equation with a lone, doubled or misspelled mark, or a region, exits with 2"
    with scenarios {
  misfit = "--equation must be two stations, BACK=AHEAD, such as 20+00=25+00 (see --help)"
  with_tool(() => {
    for equation in [
      "20+00 BK=25+00",
      "20+00=25+00 AH",
      "20+00 BK=25+00 BK",
      "20+00 bk=25+00 ah",
      "20+00 R1=25+00 R2",
    ] {
      expect ask_past(equation) == failed(2, misfit)
      expect Equation.read(equation) is none
    }
  })
}

test "equations may be given on both sides of the command" with scenarios {
  with_tool(() => {
    expect ask("to-station 4000 -e 50+00=60+00") == printed("63+00.00 R4")
  })
}

fn ask_about(plan: Plan, question: Str) -> CommandResult {
  var options = "--start {station_of(plan.start)} --length {Feet.units(plan.length)}"
  for (back, ahead) in plan.equations { options += " -e {station_of(back)}={station_of(ahead)}" }
  run_command("{options} {question}")
}

// What every command has to print for a plan that repeats an equation.
fn repeat_refusal(plan: Plan) -> CommandResult? {
  for i, (back, ahead) in plan.equations {
    if plan.equations[..i].has((back, ahead)) {
      return failed(2, "equation {station_of(back)}={station_of(ahead)} is given twice")
    }
  }

  none
}

// With so few stations, equations are often the same, and often differ on just one side.
type Tiny = Int where -1 <= it <= 2

test "a repeated equation is reported in place of any other fault, and only if there is one" (
  start: Tiny,
  length: NearZero,
  pairs: List<(Tiny, Tiny)>,
) with scenarios {
  plan = Plan { start, length, equations: pairs.map(((back, ahead)) => (Int(back), Int(ahead))) }
  with_tool(() => {
    for question in ["regions", "to-station 0", "to-distance 0+00", "stake 1"] {
      given = ask_about(plan, question)
      if repeat_refusal(plan) is some(refusal) {
        expect given == refusal
      } else {
        expect not given.stderr.contains("twice")
      }
    }
  })
}

// What `to-distance` has to print for a label, going by the stakes alone.
fn staked_answer(stakes: [Stake], label: Label) -> CommandResult {
  named = walk.named_by(stakes, label)
  if named.is_empty() { return failed(1, walk.excuse(stakes, label)) }
  if named is [only] { return printed("{Feet.units(only.distance)}") }

  var message = "{label} names {named.size} points, so it needs a region:"
  for stake in named {
    message += "\n  {label_of(stake)} at {Feet.units(stake.distance)} ft"
  }

  failed(1, message)
}

test "the command converts a station as the walk does" (legs: Legs, units: NearZero)
    with scenarios {
  plan = walk.plan_of(legs)
  stakes = walk.walk(plan)
  station = station_of(units)
  with_tool(() => {
    if repeat_refusal(plan) is some(refusal) {
      expect ask_about(plan, "to-distance {station}") == refusal
      return
    }

    expect ask_about(plan, "to-distance {station}") == staked_answer(stakes, Label { station })
    for region in 1..=legs.size + 1 {
      label = Label { station, region }
      expect ask_about(plan, "to-distance {label}") == staked_answer(stakes, label)
    }

    for mark in stations.Mark.all {
      label = Label { station, mark }
      expect ask_about(plan, "to-distance {label}") == staked_answer(stakes, label)
    }
  })
}

test "the command finds each region where the walk does" (legs: Legs) with scenarios {
  plan = walk.plan_of(legs)
  stakes = walk.walk(plan)
  with_tool(() => {
    listing = ask_about(plan, "regions")
    if repeat_refusal(plan) is some(refusal) {
      expect listing == refusal
      return
    }

    rows = listing.stdout.lines()
    expect listing.exit_code == 0 and rows.size == legs.size + 1

    for region in 1..=legs.size {
      inside = stakes.filter(stake => stake.region == region)
      (first, last) = (inside[0], inside[inside.size - 1])
      (begins_at, ends_at) = (Feet.units(first.distance), Feet.units(last.distance))
      expect rows[region].words().list().join(" ")
        == "R{region} {station_of(first.station)} {station_of(last.station)} {begins_at} {ends_at}"

      expect stakes.last_where(stake => stake.distance == first.distance) is some(ahead)
        and ask_about(plan, "to-station {begins_at}") == printed("{label_of(ahead)}")
    }
  })
}
