// How an equation is written: 20+00=25+00, or with marks, 25+00 AH = 20+00 BK.

part of roads

// One point, which is reached as station `back` and is left as station `ahead`.
pub data Equation { back: Station, ahead: Station }

pub Equation is Shown {
  fn text(self) -> Text { "{@back}={@ahead}" }
}

pub Equation is FromText {
  misfit = "must be two stations, BACK=AHEAD, such as 20+00=25+00"

  fn read(text: Str) -> Equation? {
    (before, after) = text.cut('=')
    left = try Label.read(before.trim())
    right = try Label.read((try after).trim())
    if left.region is not none or right.region is not none { return none }

    match (left.mark, right.mark) {
      (none, none) | (some(:back), some(:ahead)) => Equation {
        back: left.station,
        ahead: right.station,
      }
      (some(:ahead), some(:back)) => Equation { back: right.station, ahead: left.station }
      else => none
    }
  }
}
