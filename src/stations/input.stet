// What the command's arguments and its points file have in common.
import stations { Label }

// Input that the command can't use. The code that finds the fault words the message.
pub data BadInput { message: Text }

pub fn read_label(written: Str) -> Label fails BadInput {
  Label.read(written) else fail BadInput {
    message: "\"{written}\" isn't a station, such as 12+50, 12+50.25 or 12+50 R2",
  }
}
