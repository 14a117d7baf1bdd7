// The lists that `stake` prints, and its refusals. points_file.tests has the rules for its file.
import server/scenarios { run_command }
import ./main { ask, ask_with_points, bad_station, failed, in_gap, listed, reported, with_tool }

// Lists

test "it stakes the whole road" with scenarios {
  rows = """
    10+00.00 R1,0.00,0.00,0.00,,
    20+00.00 R1,1000.00,1000.00,1000.00,BK,
    25+00.00 R2,1000.00,0.00,1000.00,AH,
    30+00.00 R2,1500.00,500.00,1500.00,,
    40+00.00 R2,2500.00,1000.00,2500.00,BK,
    38+00.00 R3,2500.00,0.00,2500.00,AH,
    40+00.00 R3,2700.00,200.00,2700.00,,
    50+00.00 R3,3700.00,1000.00,3700.00,,
    53+00.00 R3,4000.00,300.00,4000.00,,
    """
  with_tool(() => { expect ask("stake 1000") == listed(rows) })
}

test "a crew walks forward across an overlap, though the numbers fall" with scenarios {
  rows = """
    39+50.00 R2,2450.00,0.00,0.00,,
    40+00.00 R2,2500.00,50.00,50.00,BK,
    38+00.00 R3,2500.00,0.00,50.00,AH,
    38+50.00 R3,2550.00,50.00,100.00,,
    """
  with_tool(() => {
    expect ask("stake 100 --from '39+50 R2' --to 38+50R3") == listed(rows)
  })
}

test "a crew walks back, to a negative station" with scenarios {
  road = "--start -0+30 --length 250 -e 1+12.34=2+07.50"
  rows = """
    2+60.00 R2,194.84,0.00,0.00,,
    2+50.00 R2,184.84,10.00,10.00,,
    2+07.50 R2,142.34,42.50,52.50,AH,
    1+12.34 R1,142.34,0.00,52.50,BK,
    1+00.00 R1,130.00,12.34,64.84,,
    0+50.00 R1,80.00,50.00,114.84,,
    0+00.00 R1,30.00,50.00,164.84,,
    -0+10.00 R1,20.00,10.00,174.84,,
    """
  with_tool(() => {
    expect run_command("{road} stake 50 --from 2+60 --to -0+10") == listed(rows)
  })
}

test "a crew walks back along a road with an equation at each end" with scenarios {
  road = "--start 1+00 --length 100 -e 1+00=5+00 -e 6+00=0+00"
  rows = """
    0+00.00 R3,100.00,0.00,0.00,AH,
    6+00.00 R2,100.00,0.00,0.00,BK,
    5+00.00 R2,0.00,100.00,100.00,AH,
    1+00.00 R1,0.00,0.00,100.00,BK,
    """
  with_tool(() => {
    expect run_command("{road} stake 100 --from 0+00 --to 1+00") == listed(rows)
  })
}

test "a multiple of the interval that's in a gap has no row" with scenarios {
  rows = """
    19+50.00 R1,950.00,0.00,0.00,,
    19+66.47 R1,966.47,16.47,16.47,,
    19+99.80 R1,999.80,33.33,49.80,,
    20+00.00 R1,1000.00,0.20,50.00,BK,
    25+00.00 R2,1000.00,0.00,50.00,AH,
    25+33.08 R2,1033.08,33.08,83.08,,
    25+50.00 R2,1050.00,16.92,100.00,,
    """
  with_tool(() => {
    expect ask("stake 33.33 --from 19+50 --to 25+50") == listed(rows)
  })
}

test "an equation that changes nothing has both of its rows" with scenarios {
  rows = """
    0+00.00 R1,0.00,0.00,0.00,,
    1+00.00 R1,100.00,100.00,100.00,BK,
    1+00.00 R2,100.00,0.00,100.00,AH,
    2+00.00 R2,200.00,100.00,200.00,,
    """
  with_tool(() => {
    expect run_command("--start 0+00 --length 200 -e 1+00=1+00 stake 100") == listed(rows)
  })
}

test "both ends may be one point, which has two equations" with scenarios {
  road = "--start 0+00 --length 200 -e 1+00=5+00 -e 5+00=0+50"
  rows = """
    1+00.00 R1,100.00,0.00,0.00,BK,
    5+00.00 R2,100.00,0.00,0.00,AH BK,
    0+50.00 R3,100.00,0.00,0.00,AH,
    """
  with_tool(() => {
    expect run_command("{road} stake 100 --from '0+50 R3' --to '1+00 R1'") == listed(rows)
  })
}

test "a list's ends and points may have marks, and its rows have regions" with scenarios {
  stretch = "100 --from '38+50 AH' --to 39+50BK"
  file = "38+25 AH,Culvert\n40+00 BK,Nail\n39+10 BK,Sign\n"
  rows = """
    38+50.00 R3,2550.00,0.00,0.00,,
    38+25.00 R3,2525.00,25.00,25.00,,Culvert
    38+00.00 R3,2500.00,25.00,50.00,AH,Nail
    40+00.00 R2,2500.00,0.00,50.00,BK,Nail
    39+50.00 R2,2450.00,50.00,100.00,,
    """
  with_tool(() => {
    expect ask_with_points(stretch, file) == listed(rows)
    expect ask_with_points(stretch, "{file}12+50 AH,Inlet\n")
      == reported(1, ["line 4: no equation spans 12+50.00, so it can't be marked AH"])
    expect ask_with_points(stretch, "{file}39+00 ah,Inlet\n39+00AH\n")
      == reported(2, ["line 4: \"39+00 ah\" {bad_station}", "line 5: 39+00.00 AH has no name"])
  })
}

// Refusals

test "an end of the stretch is refused by its option, for the reason that to-distance gives"
    with scenarios {
  with_tool(() => {
    for label in ["39+00", "22+00", "9+00", "54+00", "12+50R2", "12+50R4", "12+50BK", "20+00AH"] {
      refusal = ask("to-distance {label}")
      expect refusal.exit_code == 1
      reason = refusal.stderr.trim_prefix("stations: ").trim_suffix("\n")
      for option in ["--from", "--to"] {
        expect ask("stake 50 {option} {label}") == failed(1, "{option}: {reason}")
      }
    }
  })
}

test "a refused end is reported with its option" with scenarios {
  message = """
    --from: 39+00.00 names 2 points, so it needs a region:
      39+00.00 R2 at 2400.00 ft
      39+00.00 R3 at 2600.00 ft
    stations: --to: there's no R9: the road ends in R3
    """
  with_tool(() => {
    expect ask("stake 100 --from 39+00 --to 40+00R9") == failed(1, message)
  })
}

test "a mark that leaves several points stops a list" with scenarios {
  refusal = """
    39+00.00 BK names 2 points, so it needs a region:
      39+00.00 R2 at 2400.00 ft
      39+00.00 R3 at 2600.00 ft
    """
  with_tool(() => {
    expect ask_with_points("100 -e 41+00=38+50 --to 39+00BK", "39+00 BK,Nail\n")
      == reported(1, ["stations: --to: {refusal}", "line 1: {refusal}"])
  })
}

test "a bad argument to stake exits with 2, even beside a refused station" with scenarios {
  not_above_zero = "the interval has to be above zero"
  misfit = "must be a station with or without its region, such as 12+50 or 12+50 R2"
  with_tool(() => {
    expect ask("stake 0") == failed(2, not_above_zero)
    expect ask("stake -50") == failed(2, not_above_zero)
    expect ask("stake 0 --to 22+00") == failed(2, "{not_above_zero}\nstations: --to: {in_gap}")
    expect ask("stake 0.005")
      == failed(2, "INTERVAL has to be a number with at most 2 decimal places (see --help)")
    expect ask("stake 50 --from 22+00 --to 12+5") == failed(2, "--to {misfit} (see --help)")
    for name in ["--from", "--to", "--points"] {
      expect ask("stake 50 {name} 12+00 {name} 12+00")
        == failed(2, "{name} was given twice (see --help)")
    }
  })
}
