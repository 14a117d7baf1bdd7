// Runs the real main on a simulated machine, for the other .tests files in this folder.
import server/scenarios { CommandResult, run_command, write_file }
import /walk { Plan, station_of }

// This road has a gap from 20+00 to 25+00, and then an overlap from 38+00 to 40+00.
const sample_options = "--start 10+00 --length 4000 -e 20+00=25+00 -e 40+00=38+00"

pub const bad_station = "isn't a station, such as 12+50, 12+50.25 or 12+50 R2"
pub const in_gap = "22+00.00 is in the gap left by equation 20+00.00=25+00.00"

pub fn with_tool(scene: fn()) { scenarios.run(main, autostart: false, scene) }

pub fn ask(question: Str) -> CommandResult { run_command("{sample_options} {question}") }

pub fn ask_with_points(options: Str, contents: [u8]) -> CommandResult {
  write_file("points.csv", contents)
  ask("stake {options} --points points.csv")
}

pub fn ask_about(plan: Plan, question: Str) -> CommandResult {
  var options = "--start {station_of(plan.start)} --length {Feet.units(plan.length)}"
  for (back, ahead) in plan.equations { options += " -e {station_of(back)}={station_of(ahead)}" }
  run_command("{options} {question}")
}

pub fn printed(text: Str) -> CommandResult { CommandResult { stdout: "{text}\n" } }

// A staking list, below its heading.
pub fn listed(rows: Str) -> CommandResult {
  printed("station,distance,step,run,equation,name\n{rows}")
}

// A failure with one message, after the command's name.
pub fn failed(exit_code: u8, message: Str) -> CommandResult {
  CommandResult { exit_code, stderr: "stations: {message}\n" }
}

// A failure with just these lines.
pub fn reported(exit_code: u8, lines: [Str]) -> CommandResult {
  CommandResult { exit_code, stderr: "{lines.join("\n")}\n" }
}

// What every command has to print for a plan that repeats an equation.
pub fn repeat_refusal(plan: Plan) -> CommandResult? {
  for i, (back, ahead) in plan.equations {
    if plan.equations[..i].has((back, ahead)) {
      return failed(2, "equation {station_of(back)}={station_of(ahead)} is given twice")
    }
  }

  none
}
