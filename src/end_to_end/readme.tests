// Keeps README.md's example true.
import server/scenarios { CommandResult, move_clock, run_command }
import ../main { with_desk }

const readme: [u8] = embed "../../README.md"

// Returns README.md's indented lines between these two texts, without their indent.
fn block_between(start: Str, end: Str) -> Text {
  text = readme.utf8() else panic("it's text")
  (_, some(rest)) = text.cut_text(start) else panic("README.md has {start}")
  (block, some(_)) = rest.cut_text(end) else panic("README.md has {end}")
  block.lines().map(line => "{line.trim_prefix("    ")}\n").join("")
}

test "the example takes a story from filing to release as shown, at any hour" with scenarios {
  hour = each(0..24)
  typed = block_between("<<END\n", "    END\n")
  printed = block_between("It prints its questions and replies:\n\n", "\n\n")
  with_desk(() => {
    move_clock(1h * hour)
    expect run_command("", input: typed) == CommandResult { stdout: printed }
    expect printed.ends_with("fire has been released.\n")
  })
}
