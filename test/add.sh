#!/bin/sh
# Adds the library to a new project, as its users would, and calls it from there.
set -eu

library=$(cd "$(dirname "$0")/.." && pwd)
scratch=$(mktemp -d)
trap 'rm -rf "$scratch"' EXIT
cd "$scratch"

stet new app tool empty
cd app
stet add "$library" survey/stations

cat > src/main.stet <<'END'
import survey/stations { Station }
import survey/stations/roads { Equation, Road }
import survey/stations/staking { NamedPoint }

fn main() {
  overlap = Equation { back: Station { feet: 2000 }, ahead: Station { feet: 1800 } }
  road = Road(start: Station { feet: 1000 }, length: 3000, equations: [overlap])
  label = road.to_station(1100)
  Console.print("{label} is at {road.to_distance(label)}")

  for row in staking.stake(road, 1000, to: label, points: [NamedPoint { label, name: "Culvert" }]) {
    Console.print("{row.label} after {row.run} ft [{row.names.join(", ")}]")
  }
}
END

stet run src/main.stet > printed
diff - printed <<END
19+00.00 R2 is at 1100.00
10+00.00 R1 after 0.00 ft []
20+00.00 R1 after 1000.00 ft []
18+00.00 R2 after 1000.00 ft []
19+00.00 R2 after 1100.00 ft [Culvert]
END
