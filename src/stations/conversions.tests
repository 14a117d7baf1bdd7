// What `to-station` and `to-distance` print.
import stations { Feet, Label }
import server/scenarios { CommandResult, run_command }
import /walk { Legs, NearZero, Stake, label_of, station_of }
import ./main { ask, ask_about, bad_station, failed, in_gap, printed, repeat_refusal, with_tool }

// What `to-distance` has to print for a label, going by the stakes alone.
fn staked_answer(stakes: [Stake], label: Label) -> CommandResult {
  named = walk.named_by(stakes, label)
  if named.is_empty() { return failed(1, walk.excuse(stakes, label)) }
  if named is [only] { return printed("{Feet.units(only.distance)}") }

  var message = "{label} names {named.size} points, so it needs a region:"
  for stake in named {
    message += "\n  {label_of(stake)} at {Feet.units(stake.distance)} ft"
  }

  failed(1, message)
}

// Answers

test "it converts both ways" with scenarios {
  with_tool(() => {
    expect ask("to-station 250.5") == printed("12+50.50 R1")
    expect ask("to-distance 12+50.5") == printed("250.50")
    expect ask("to-station 2500") == printed("38+00.00 R3")
    expect run_command("-s -1+00 -l 300 -e -0+50=2+00 to-distance -0+75") == printed("25.00")
  })
}

test "a label may be one argument or two" with scenarios {
  with_tool(() => {
    for label in ["38+00.00 R3", "'38+00.00 R3'", "38+00R3"] {
      expect ask("to-distance {label}") == printed("2500.00")
    }
  })
}

test "a mark may be in the station's argument, or be a second one" with scenarios {
  with_tool(() => {
    for (label, distance) in [
      ("20+00 BK", "1000.00"),
      ("25+00 AH", "1000.00"),
      ("'40+00 BK'", "2500.00"),
      ("38+00AH", "2500.00"),
      ("39+00 BK", "2400.00"),
      ("39+00 AH", "2600.00"),
      ("38+00 BK", "2300.00"),
      ("40+00 AH", "2700.00"),
    ] {
      expect ask("to-distance {label}") == printed(distance)
    }
  })
}

test "the command converts a station as the walk does" (legs: Legs, units: NearZero)
    with scenarios {
  plan = walk.plan_of(legs)
  stakes = walk.walk(plan)
  station = station_of(units)
  with_tool(() => {
    if repeat_refusal(plan) is some(refusal) {
      expect ask_about(plan, "to-distance {station}") == refusal
      return
    }

    expect ask_about(plan, "to-distance {station}") == staked_answer(stakes, Label { station })
    for region in 1..=legs.size + 1 {
      label = Label { station, region }
      expect ask_about(plan, "to-distance {label}") == staked_answer(stakes, label)
    }

    for mark in stations.Mark.all {
      label = Label { station, mark }
      expect ask_about(plan, "to-distance {label}") == staked_answer(stakes, label)
    }
  })
}

// Refusals

test "an ambiguous station prints no distance, and lists its candidates" with scenarios {
  message = """
    39+00.00 names 2 points, so it needs a region:
      39+00.00 R2 at 2400.00 ft
      39+00.00 R3 at 2600.00 ft
    """
  with_tool(() => { expect ask("to-distance 39+00") == failed(1, message) })
}

test "what isn't on the road exits with 1" with scenarios {
  with_tool(() => {
    expect ask("to-distance 22+00") == failed(1, in_gap)
    expect ask("to-station -1")
      == failed(1, "-1.00 ft is off the road, which runs from 0.00 to 4000.00 ft")
  })
}

test "a marked station that names no point exits with 1" with scenarios {
  with_tool(() => {
    for (label, reason) in [
      ("12+50 BK", "no equation spans 12+50.00, so it can't be marked BK"),
      ("37+99.99 BK", "no equation spans 37+99.99, so it can't be marked BK"),
      ("40+00.01 AH", "no equation spans 40+00.01, so it can't be marked AH"),
      ("22+00 BK", "22+00.00 isn't in R1, which runs from 10+00.00 to 20+00.00"),
      ("25+00 BK", "25+00.00 isn't in R1, which runs from 10+00.00 to 20+00.00"),
      ("20+00 AH", "20+00.00 isn't in R2, which runs from 25+00.00 to 40+00.00"),
    ] {
      expect ask("to-distance {label}") == failed(1, reason)
    }
  })
}

test "a mark doesn't reach past the end of a road that ends in an overlap" with scenarios {
  command = "--start 0+00 --length 1050 -e 10+00=8+00 to-distance"
  with_tool(() => {
    expect run_command("{command} 9+00 BK") == printed("900.00")
    expect run_command("{command} 8+50 AH") == printed("1050.00")
    expect run_command("{command} 9+00 AH")
      == failed(1, "9+00.00 isn't in R2, which runs from 8+00.00 to 8+50.00")
  })
}

test "marks work below zero, at an equation that's written ahead side first" with scenarios {
  command = "--start 0+00 --length 300 -e '-0+50 AH = 1+00 BK' to-distance"
  with_tool(() => {
    expect run_command("{command} -0+25 AH") == printed("125.00")
    expect run_command("{command} -0+25 BK")
      == failed(1, "-0+25.00 isn't in R1, which runs from 0+00.00 to 1+00.00")
  })
}

// Unreadable arguments

test "a label or a distance that can't be read exactly exits with 2" with scenarios {
  with_tool(() => {
    expect ask("to-distance 12+50 R1 R2").exit_code == 2
    expect ask("to-distance 12+50R1 R2") == failed(2, "\"12+50R1 R2\" {bad_station}")
    expect ask("to-station 1.005")
      == failed(2, "FEET has to be a number with at most 2 decimal places (see --help)")
  })
}

test "a mark that's misspelled or doubled exits with 2" with scenarios {
  with_tool(() => {
    expect ask("to-distance 39+00 bk") == failed(2, "\"39+00 bk\" {bad_station}")
    expect ask("to-distance '39+00 R2' BK") == failed(2, "\"39+00 R2 BK\" {bad_station}")
    expect ask("to-distance '39+00 AH BK'") == failed(2, "\"39+00 AH BK\" {bad_station}")
  })
}
