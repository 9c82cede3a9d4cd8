// Something in an input file that its author has to mend. `line` is none if no one line is at
// fault.
pub data Mistake { line: Int?, message: Text }

pub fn Mistake.describe(self, file_name: Str) -> Text {
  if @line is some(line) { "{file_name}:{line}: {@message}" } else { "{file_name}: {@message}" }
}
