// These tests run the real main on a simulated machine. Those in end_to_end/ do the same for one
// subject each, with the helpers that are here.
import server/scenarios { CommandResult, run_command }

// Starting with a whole tile at the west wall would leave a sliver of 22 mm at the east.
pub const closet = """
  tile 200x200
  joint 2
  box 5
  room closet 0,0 840x412
  """

pub fn with_tool(scene: fn()) {
  scenarios.run(main, autostart: false, files: [("closet", closet)], scene)
}

// How every cut list begins. It goes after the indent of its first line.
pub const key = """
  Sizes are east-west by north-south, and positions are of south-west corners. `Lay at` is on the
  plan, and `Size`, `Factory` and notches are of the piece as it's laid. Mark all of a tile's
  pieces first, with the uncut tile as it would lie on the floor: each is its `Size` at `Mark at`,
  unless a note says what size to mark. Turn a piece after it's cut. Right is clockwise.
  """.replace("\n", "\n  ")

// A whole report, in which a `>` in the margin points to each line that the test is about.
fn unmarked(report: Str) -> Text { report.replace("\n>", "\n ") }

pub fn expect_report(plan: Str, report: Str) {
  with_tool(() => {
    expect run_command("-", input: plan) == CommandResult { stdout: unmarked(report) }
  })
}

pub fn expect_mistake(plan: Str, message: Str) {
  with_tool(() => {
    expect run_command("-", input: plan)
      == CommandResult { exit_code: 1, stderr: "tilelines: {message}\n" }
  })
}

test "the whole report for a small room" with scenarios {
  expected = """
    Layout
      200x200 tiles, laid straight, in rows that run east-west.
      Joints 2 mm, wall gaps 5 mm, blade 2 mm.
      Floor 346,080 mm2 = tile 328,800 + joints 4,860 + gaps 12,420.

    Starting lines
      Line A runs east-west for 840 mm, at y = 207.
        Its west end is 205 mm south of the north wall of room closet.
        Its east end is 205 mm south of the north wall of room closet.
      Line B runs north-south for 412 mm, at x = 320.
        Its south end is 320 mm east of the west wall of room closet.
        Its north end is 320 mm east of the west wall of room closet.
      Lay a whole tile north of line A and east of line B, with its edges on both.

    To buy
      3 boxes of 5, for 10 tiles and 1 spare (10%).
      6 laid whole, and 4 cut into 4 pieces.

    Slivers
      None under 66 mm. The thinnest piece is 111 mm.

    Cut list
      {key}
      No.  Room    Lay at   Size     Factory  Tile  From      Mark at  Turn  Notes
        1  closet  5,5      111x200  NES-     1     new tile  89,0
        2  closet  724,5    111x200  N-SW     2     new tile  0,0
        3  closet  5,207    111x200  NES-     3     new tile  89,0
        4  closet  724,207  111x200  N-SW     4     new tile  0,0

    """
  with_tool(() => {
    expect run_command("closet") == CommandResult { stdout: expected }
    expect run_command("-", input: closet) == CommandResult { stdout: expected }
  })
}

const readme: [u8] = embed "../README.md"
const bath: [u8] = embed "../examples/bath.plan"

// As README.md shows a file or an output, between two paragraphs.
fn as_block(text: Str) -> Text {
  lines = text.lines().map(line => if line.is_empty() { "\n" } else { "    {line}\n" })
  "\n\n{lines.join("")}\n"
}

test "README.md shows its first plan, and the report that's printed for it" with scenarios {
  plan = bath.utf8() else panic("the plan is text")
  expect readme.contains(as_block(plan))
  with_tool(() => {
    outcome = run_command("-", input: plan)
    expect outcome.exit_code == 0 and readme.contains(as_block(outcome.stdout))
  })
}

test "each failure has a message and an exit code" with scenarios {
  with_tool(() => {
    expect run_command("-", input: "{closet}\ngap x") == CommandResult {
      exit_code: 1,
      stderr: "tilelines: line 5: expected a whole number from 0 to 10000, but found `x`\n",
    }

    expect run_command("-", input: "{closet}\ngap 206") == CommandResult {
      exit_code: 1,
      stderr: "tilelines: the cabinets, gaps and joints leave no floor to tile\n",
    }

    expect run_command("attic")
      == CommandResult { exit_code: 2, stderr: "tilelines: \"attic\": no such file or folder\n" }
    expect run_command("closet --svg no/such.svg").exit_code == 3
    expect run_command("").exit_code == 2
  })
}

test "a plan that isn't there is named" with scenarios {
  with_tool(() => {
    expect run_command("attic.plan") == CommandResult {
      exit_code: 2,
      stderr: "tilelines: \"attic.plan\": no such file or folder\n",
    }
  })
}

test "a door that overlaps a room, or a cabinet that leaves it, is a mistake" with scenarios {
  (places, message) = each(
    ("room b 3110,0 3000x3000\ndoor d 2990,200 120x800", "line 6: door d overlaps room a"),
    ("cabinet unit 2500,0 501x600", "line 5: cabinet unit isn't wholly inside the rooms"),
  )
  expect_mistake("tile 600x300\njoint 3\nbox 8\nroom a 0,0 3000x3000\n{places}\n", message)
}
