// README.md's examples have to run as they're shown.
import server/scenarios { CommandResult, run_command, write_file }
import ../main { with_tool }

const readme: Str = embed "../../README.md"
const examples = embed "../../examples/"

// The indented lines that start this text, without their indent.
fn first_block(text: Str) -> Text {
  lines = text.lines()
  end = lines.find_where(line => not line.is_empty() and not line.starts_with("    "))
    else panic("more text follows an example")
  lines[..end].map(line => line.trim_prefix("    ")).join("\n")
}

test "each command in README.md prints just what's shown after it" with scenarios {
  commands = readme.split_text("\n    tmp/main ").list()[1..]
  expect commands.size == 2
  with_tool(() => {
    for (name, contents) in examples { write_file("examples/{name}", contents) }
    for command in commands {
      (arguments, some(rest)) = command.cut_text("\n\nThis is all that it prints:\n\n")
        else panic("a command is followed by what it prints")
      expect run_command(arguments.replace("\\\n", ""))
        == CommandResult { stdout: first_block(rest) }
    }
  })
}
