// How --replay reads its lines.
import server/scenarios { CommandResult, run_command }
import ./harness { check_replay, kick_off, replay, with_sample }

const final_keys: [u8] = embed "../../examples/final.txt"
const final_updates: Str = embed "../../test/final.out"

test "the example match replays" with scenarios {
  with_sample(() => {
    result = run_command("match --replay", input: final_keys)
    expect result.exit_code == 0 and result.stdout == final_updates
  })
}

const readme: Str = embed "../../README.md"

// The indented lines that follow the line with this ending, without their indent.
fn readme_block(after: Str) -> List<Text> {
  lines = readme.lines()
  start = lines.find_where(line => line.ends_with(after)) else panic("README.md has this line")
  var block = List<Text>()
  for line in lines[start + 1..] {
    if line.strip_prefix("    ") is some(text) {
      block.push(text)
    } else if not block.is_empty() {
      break
    }
  }

  block
}

test "README.md's example runs as shown" with scenarios {
  check_replay(
    keys: readme_block(after: "<<END").filter(line => line != "END").join("\n"),
    updates: readme_block(after: "never hear of the slip:").join("\n"),
  )
}

test "a replay refuses a line whose time is missing or goes back" with scenarios {
  result = replay("""
    1:00\tK
    N7T
    0:59 N7T
    2:00
    """)
  expect result == CommandResult {
    exit_code: 1,
    stdout: kick_off,
    stderr: "  > 1. 1st half kicks off\n"
      + "  > REFUSED N7T: expected a time first, such as 1:12\n"
      + "  > REFUSED 0:59 N7T: the time is already 1:00\n",
  }
}

test "a replay skips comments, and a line that's refused for its time blocks a plain U"
    with scenarios {
  check_replay(
    keys: """
      # A comment.
      0:00 K

      1:00 N7T
      N10C
      0:59 ?
      1:02 U
      1:30 N10C
      """,
    updates: """
      [1st half, 0:00] 1st half kicks off. Namatakula 0, Votua 0.
      [1st half, 1:00] Try by Waisea Koroi (Namatakula). Namatakula take the lead. Namatakula 5, Votua 0.
      [1st half, 1:30] Conversion by Semi Waqa (Namatakula). Namatakula 7, Votua 0.
      """,
    exit_code: 1,
    notes: ["the time is already 1:00"],
  )
}
