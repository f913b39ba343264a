// The example in README.md, which has to run as it's shown.
import server/scenarios { read_file, run_command, write_file }
import ../main { with_tool }

const readme: Str = embed "../../README.md"
const example = embed "../../example/"

// Returns what the command prints, after any byte-order mark.
fn output_of(command: Str) -> Text {
  if command.strip_prefix("tmp/ballot-grids ") is some(arguments) {
    return run_command(arguments).stdout
  }

  path = command.strip_prefix("cat ") else panic("the example uses only these two commands")
  text = read_file(path) else panic("the file was written")
  copy text.trim_prefix("\u{feff}")
}

test "each command of the example prints what's shown below it" with scenarios {
  with_tool(() => {
    for (name, bytes) in example { write_file("example/{name}", bytes) }

    // This stands in for the build, which makes the folder.
    write_file("tmp/ballot-grids", "")
    steps = readme.replace("\\\n", "").split_text("\n    $ ").list()[2..].map(step => copy step)
    expect steps.size == 5
    for step in steps {
      lines = step.cut_text("\n\n").0.lines()
      expect output_of(lines[0]).lines() == lines[1..].map(line => line.trim_prefix("    "))
    }
  })
}
