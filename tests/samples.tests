// The values that the library's tests share. caller.tests uses them too, so these imports are by
// name, and this file sees only what another project would.
import roads { Equation, Road }
import stations { Feet, Label, RegionNumber, Station }

pub fn station(feet: Feet) -> Station { Station { feet } }

pub fn label(feet: Feet, region: RegionNumber? = none) -> Label {
  Label { station: station(feet), region }
}

pub fn gap() -> Equation { Equation { back: station(2000), ahead: station(2500) } }
pub fn overlap() -> Equation { Equation { back: station(4000), ahead: station(3800) } }

// It has a gap from 20+00 to 25+00, and then an overlap from 38+00 to 40+00.
pub fn sample_road() -> Road { Road(station(1000), 4000, [gap(), overlap()]) }
