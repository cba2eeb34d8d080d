// These tests run the real main on a simulated machine.
import server/scenarios { CommandResult, run_command }

// Starting with a whole tile at the west wall would leave a sliver of 22 mm at the east.
const closet = """
  tile 200x200
  joint 2
  box 5
  room closet 0,0 840x412
  """

fn with_tool(scene: fn()) {
  scenarios.run(main, autostart: false, files: [("closet", closet)], scene)
}

test "the whole report for a small room" with scenarios {
  expected = """
    Layout
      200x200 tiles, laid straight, in rows that run east-west.
      Joints 2 mm, wall gaps 5 mm, blade 2 mm.
      Floor 346,080 mm2 = tile 328,800 + joints 4,860 + gaps 12,420.

    Starting lines
      Line A runs east-west for 840 mm, at y = 207.
        Its west end is 205 mm south of the north wall of room closet.
        Its east end is 205 mm south of the north wall of room closet.
      Line B runs north-south for 412 mm, at x = 320.
        Its south end is 320 mm east of the west wall of room closet.
        Its north end is 320 mm east of the west wall of room closet.
      Lay a whole tile north of line A and east of line B, with its edges on both.

    To buy
      3 boxes of 5, for 10 tiles and 1 spare (10%).
      6 laid whole, and 4 cut into 4 pieces.

    """
  with_tool(() => {
    expect run_command("closet") == CommandResult { stdout: expected }
    expect run_command("-", input: closet) == CommandResult { stdout: expected }
  })
}

// The pitch of 302 has its thirds at 100 and 201, and the first tile's row is the one at 100.
test "a staggered pattern says how each row is shifted" with scenarios {
  plan = "tile 300x100\njoint 2\nbox 5\npattern third\nrows north-south\nroom a 0,0 2000x2000"
  with_tool(() => {
    expect run_command("-", input: plan).stdout
      .contains("Going east from line B, rows start 0, 101, 202 mm north of line A")
  })
}

test "each failure has a message and an exit code" with scenarios {
  with_tool(() => {
    expect run_command("-", input: "{closet}\ngap x") == CommandResult {
      exit_code: 1,
      stderr: "tilelines: line 5: expected a whole number from 0 to 10000, but found `x`\n",
    }

    expect run_command("-", input: "{closet}\ngap 206") == CommandResult {
      exit_code: 1,
      stderr: "tilelines: the cabinets, gaps and joints leave no floor to tile\n",
    }

    expect run_command("attic")
      == CommandResult { exit_code: 2, stderr: "tilelines: \"attic\": no such file or folder\n" }
    expect run_command("").exit_code == 2
  })
}
