// The road that `--start`, `--length` and `--equation` give, and what `regions` prints for it.
import roads { Equation }
import stations { Feet }
import server/scenarios { CommandResult, run_command }
import /walk { Legs, NearZero, Plan, label_of, station_of }
import ./main { ask, ask_about, failed, printed, repeat_refusal, with_tool }

const bad_equation = "--equation must be two stations, BACK=AHEAD, such as 20+00=25+00 (see --help)"

// With so few stations, equations are often the same, and often differ on just one side.
type Tiny = Int where -1 <= it <= 2

// Converts a station beyond `equation`, so the answer shows which way round that was read.
fn ask_past(equation: Str) -> CommandResult {
  run_command("--start 10+00 --length 4000 -e '{equation}' -e 40+00=38+00 to-distance 30+00")
}

// The start and the length

test "a mark in --start exits with 2" with scenarios {
  with_tool(() => {
    expect run_command("--start '10+00 AH' --length 100 regions")
      == failed(2, "--start must be a station, such as 12+50 or 12+50.25 (see --help)")
  })
}

test "a second start or length is refused, wherever it's given" with scenarios {
  with_tool(() => {
    for (name, extra) in [
      ("--start", "--start 11+00"),
      ("--start", "-s 11+00"),
      ("--length", "--length=9000"),
      ("--length", "-l 9000"),
    ] {
      refused = failed(2, "{name} was given twice (see --help)")
      expect ask("{extra} to-distance 12+50") == refused
      expect ask("to-distance 12+50 {extra}") == refused
    }
  })
}

// How equations are written

test "equations may be given on both sides of the command" with scenarios {
  with_tool(() => {
    expect ask("to-station 4000 -e 50+00=60+00") == printed("63+00.00 R4")
  })
}

test "an equation's marks say which side is which" with scenarios {
  with_tool(() => {
    for equation in ["25+00 AH = 20+00 BK", "20+00 BK = 25+00 AH", "25+00AH=20+00BK"] {
      expect ask_past(equation) == printed("1500.00")
    }

    expect ask_past("25+00=20+00") == printed("2500.00")
  })
}

test "an equation with one side, a lone, doubled or misspelled mark, or a region exits with 2"
    with scenarios {
  with_tool(() => {
    expect ask("-e 45+00 regions") == failed(2, bad_equation)
    expect ask("-e 45+00AH=46+00AH regions") == failed(2, bad_equation)
    for equation in [
      "20+00 BK=25+00",
      "20+00=25+00 AH",
      "20+00 BK=25+00 BK",
      "20+00 bk=25+00 ah",
      "20+00 R1=25+00 R2",
    ] {
      expect ask_past(equation) == failed(2, bad_equation)
      expect Equation.read(equation) is none
    }
  })
}

// Roads that are refused

test "a road that can't exist exits with 2" with scenarios {
  with_tool(() => {
    expect ask("-e 30+00=0+00 regions") == failed(
      2,
      "equation 30+00.00=0+00.00 is never reached: it has to end R3, which begins at 38+00.00",
    )
    expect ask("-e 60+00=0+00 regions")
      == failed(2, "equation 60+00.00=0+00.00 is never reached: the road ends first")
    expect run_command("-s 0+00 -l -5 regions") == failed(2, "a road's length can't be negative")
    expect run_command("-s 922337203685477+58.07 -l 0.01 regions")
      == failed(2, "the station at the road's end is too large to hold")
  })
}

test "an equation that's pasted twice is refused" with scenarios {
  command = "--start 0+00 --length 3000 to-distance 15+00 -e 10+00=8+00"
  with_tool(() => {
    expect run_command("{command} -e 10+00=9+00") == printed("1800.00")
    for rest in ["-e 10+00=8+00", "-e 9+00=9+50 -e 10+00.00=8+00", "-e 8+00AH=10+00BK"] {
      expect run_command("{command} {rest}")
        == failed(2, "equation 10+00.00=8+00.00 is given twice")
    }
  })
}

test "the repeat that's named is the first equation to match an earlier one" with scenarios {
  equations = "-e 10+00=8+00 -e 9+00=7+00 -e 9+00=7+00 -e 10+00=8+00"
  with_tool(() => {
    expect run_command("--start 0+00 --length 3000 {equations} regions")
      == failed(2, "equation 9+00.00=7+00.00 is given twice")
  })
}

test "a repeated equation is reported in place of any other fault, and only if there is one" (
  start: Tiny,
  length: NearZero,
  pairs: List<(Tiny, Tiny)>,
) with scenarios {
  plan = Plan { start, length, equations: pairs.map(((back, ahead)) => (Int(back), Int(ahead))) }
  with_tool(() => {
    for question in ["regions", "to-station 0", "to-distance 0+00", "stake 1"] {
      given = ask_about(plan, question)
      if repeat_refusal(plan) is some(refusal) {
        expect given == refusal
      } else {
        expect not given.stderr.contains("twice")
      }
    }
  })
}

// The table of regions

test "it lists the regions" with scenarios {
  table_text = """
    region  first station  last station  from ft    to ft
    R1           10+00.00      20+00.00     0.00  1000.00
    R2           25+00.00      40+00.00  1000.00  2500.00
    R3           38+00.00      53+00.00  2500.00  4000.00
    """
  with_tool(() => { expect ask("regions") == printed(table_text) })
}

test "the command finds each region where the walk does" (legs: Legs) with scenarios {
  plan = walk.plan_of(legs)
  stakes = walk.walk(plan)
  with_tool(() => {
    listing = ask_about(plan, "regions")
    if repeat_refusal(plan) is some(refusal) {
      expect listing == refusal
      return
    }

    rows = listing.stdout.lines()
    expect listing.exit_code == 0 and rows.size == legs.size + 1

    for region in 1..=legs.size {
      inside = stakes.filter(stake => stake.region == region)
      (first, last) = (inside[0], inside[inside.size - 1])
      (begins_at, ends_at) = (Feet.units(first.distance), Feet.units(last.distance))
      expect rows[region].words().list().join(" ")
        == "R{region} {station_of(first.station)} {station_of(last.station)} {begins_at} {ends_at}"

      expect stakes.last_where(stake => stake.distance == first.distance) is some(ahead)
        and ask_about(plan, "to-station {begins_at}") == printed("{label_of(ahead)}")
    }
  })
}
