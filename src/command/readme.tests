// Runs each command that README.md shows, and compares what it prints.
import server/scenarios { run_command, write_file }
import ../main { with_tool }

const readme: [u8] = embed "../../README.md"
const example_files = embed "../../example/"

// Returns the output that's indented below the first line, in the pieces that "..." leaves.
fn shown_output(example: Str) -> List<Text> {
  lines = example.lines()[1..].split_where(line => not (line == "" or line.starts_with("    ")))
  shown = lines[0].map(line => line.trim_prefix("    ")).join("\n")
  shown.split_text("...\n").map(piece => "{piece}")
}

test "the commands in README.md print what it shows" with scenarios {
  page = readme.utf8() else panic("it's text")
  examples = page.split_text("    $ tmp/main ").list()[1..]
  expect examples.size == 3

  with_tool(() => {
    for (name, contents) in example_files { write_file("example/{name}", contents) }
    for example in examples {
      printed = run_command(example.lines()[0]).stdout
      pieces = shown_output(example)
      expect pieces.all(piece => printed.contains(piece))
      expect printed.starts_with(pieces[0]) and printed.ends_with(pieces[pieces.size - 1])
    }
  })
}
