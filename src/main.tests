// These tests run the real main on a simulated machine.
import server/scenarios { CommandResult, read_file, read_file_bytes, run_command, write_file }

// Starting with a whole tile at the west wall would leave a sliver of 22 mm at the east.
const closet = """
  tile 200x200
  joint 2
  box 5
  room closet 0,0 840x412
  """

fn with_tool(scene: fn()) {
  scenarios.run(main, autostart: false, files: [("closet", closet)], scene)
}

test "the whole report for a small room" with scenarios {
  expected = """
    Layout
      200x200 tiles, laid straight, in rows that run east-west.
      Joints 2 mm, wall gaps 5 mm, blade 2 mm.
      Floor 346,080 mm2 = tile 328,800 + joints 4,860 + gaps 12,420.

    Starting lines
      Line A runs east-west for 840 mm, at y = 207.
        Its west end is 205 mm south of the north wall of room closet.
        Its east end is 205 mm south of the north wall of room closet.
      Line B runs north-south for 412 mm, at x = 320.
        Its south end is 320 mm east of the west wall of room closet.
        Its north end is 320 mm east of the west wall of room closet.
      Lay a whole tile north of line A and east of line B, with its edges on both.

    To buy
      3 boxes of 5, for 10 tiles and 1 spare (10%).
      6 laid whole, and 4 cut into 4 pieces.

    Slivers
      None under 66 mm. The thinnest piece is 111 mm.

    Cut list
      Sizes are east-west by north-south, and positions are of south-west corners. `Lay at` is on the
      plan, and `Size`, `Factory` and notches are of the piece as it's laid. Mark all of a tile's
      pieces first, with the uncut tile as it would lie on the floor: each is its `Size` at `Mark at`,
      unless a note says what size to mark. Turn a piece after it's cut. Right is clockwise.
      No.  Room    Lay at   Size     Factory  Tile  From      Mark at  Turn  Notes
        1  closet  5,5      111x200  NES-     1     new tile  89,0
        2  closet  724,5    111x200  N-SW     2     new tile  0,0
        3  closet  5,207    111x200  NES-     3     new tile  89,0
        4  closet  724,207  111x200  N-SW     4     new tile  0,0

    """
  with_tool(() => {
    expect run_command("closet") == CommandResult { stdout: expected }
    expect run_command("-", input: closet) == CommandResult { stdout: expected }
  })
}

// The pitch of 302 has its thirds at 100 and 201, and the first tile's row is the one at 100.
test "a staggered pattern says how each row is shifted" with scenarios {
  plan = "tile 300x100\njoint 2\nbox 5\npattern third\nrows north-south\nroom a 0,0 2000x2000"
  with_tool(() => {
    expect run_command("-", input: plan).stdout
      .contains("Going east from line B, rows start 0, 101, 202 mm north of line A")
  })
}

test "the cut list has offcuts, turns, notches and slivers" with scenarios {
  plan = "tile 300x300\njoint 0\ngap 0\nbox 5\nroom a 0,0 40,0 40,590 30,590 30,600 0,600"
  with_tool(() => {
    lines = run_command("-", input: plan).stdout.lines().map(line => line.words().list().join(" "))
    expect lines.has(
      "No whole tile fits. Lay piece 1 with its south side on line A, and its west side on line B."
    )
    expect lines.has("Under 100 mm, along a wall: no. 1, 2.")
    expect lines.last_items(2) == [
      "1 a 0,0 40x300 N-SW 1 new tile 0,0 sliver of 40 mm",
      "2 a 0,300 40x300 N-SW 1 offcut of 1 260,0 half notch 10x10 at 30,290; sliver of 30 mm",
    ]
  })
}

test "the drawing numbers each piece, and escapes names" with scenarios {
  with_tool(() => {
    expect run_command("- --svg out.svg", input: closet.replace("closet", "<a&b>")).exit_code == 0
    picture = read_file("out.svg") else ""
    expect picture.starts_with("<svg ") and picture.contains(">&lt;a&amp;b&gt;</text>")
    expect [1, 2, 3, 4, 5].map(number => picture.count(">{number}</text>")) == [1, 1, 1, 1, 0]
  })
}

test "the drawing never replaces the plan" with scenarios {
  with_tool(() => {
    expect run_command("closet --svg ./closet")
      == CommandResult { exit_code: 2, stderr: "tilelines: --svg would replace a plan\n" }
    expect read_file("closet") == closet
  })
}

test "the drawing doesn't replace a plan that came on standard input" with scenarios {
  with_tool(() => {
    expect run_command("- --svg closet", input: closet).exit_code == 2
    expect read_file("closet") == closet
  })
}

test "no plan is lost to a drawing, whichever plan is read and however" with scenarios {
  edited = closet.replace("200x200", "300x300")
  (source, input) = each(("closet", ""), ("other", ""), ("-", closet), ("-", edited[..]))
  target = each("closet", "./closet")
  with_tool(() => {
    write_file("other", edited)
    expect run_command("{source} --svg {target}", input: input).exit_code == 2
    expect read_file("closet") == closet
  })
}

test "the drawing replaces a file that isn't a plan" with scenarios {
  with_tool(() => {
    expect run_command("closet --svg out").exit_code == 0
    picture = read_file("out") else panic("the drawing was saved")
    earlier: List<List<u8>> = [[], [0xff], copy picture.replace("closet", "attic").bytes]
    for contents in earlier {
      write_file("out", contents)
      expect run_command("closet --svg out").exit_code == 0
      expect read_file("out") == picture
    }
  })
}

// Whether the drawing is refused, and the file left as it was. Otherwise it has to be replaced.
fn is_spared(contents: [u8]) -> Bool {
  write_file("target", contents)
  outcome = run_command("closet --svg target")
  after = read_file_bytes("target") else panic("the file is still there")
  if outcome.exit_code == 0 {
    expect after.starts_with("<svg ")
    return false
  }

  expect outcome
    == CommandResult { exit_code: 2, stderr: "tilelines: --svg would replace a plan\n" }
  expect after == contents
  true
}

test "a file with a room line is spared, whatever bytes are around it" (
  before: List<u8>,
  rest: List<u8>,
) with scenarios {
  with_tool(() => { expect is_spared(concat([before, "\nroom ", rest])) })
}

test "a room line counts however it's begun and ended" with scenarios {
  start = each("", " \t", "\u{feff}", "joint x\r\n")
  end = each("", "\r\n", "\thall", "# to be measured")
  with_tool(() => { expect is_spared("{start}room{end}") })
}

test "the word room doesn't make a plan unless it's first on its line" with scenarios {
  with_tool(() => {
    for text in ["# room a 0,0 9x9", "the room", "rooms 3", "bedroom a", "Room a", "room,area"] {
      expect not is_spared("joint 3\n{text}\n")
    }
  })
}

test "a file that has a plan's settings, and no room yet, is spared" with scenarios {
  with_tool(() => { expect is_spared("tile 600x300\njoint 3\nbox 8\n") })
}

test "each failure has a message and an exit code" with scenarios {
  with_tool(() => {
    expect run_command("-", input: "{closet}\ngap x") == CommandResult {
      exit_code: 1,
      stderr: "tilelines: line 5: expected a whole number from 0 to 10000, but found `x`\n",
    }

    expect run_command("-", input: "{closet}\ngap 206") == CommandResult {
      exit_code: 1,
      stderr: "tilelines: the cabinets, gaps and joints leave no floor to tile\n",
    }

    expect run_command("attic")
      == CommandResult { exit_code: 2, stderr: "tilelines: \"attic\": no such file or folder\n" }
    expect run_command("closet --svg no/such.svg").exit_code == 3
    expect run_command("").exit_code == 2
  })
}

test "the drawing doesn't replace a plan that lacks its tile line" with scenarios {
  unfinished = "joint 3\nbox 8\nroom hall 0,0 1200x2400\n"
  with_tool(() => {
    write_file("rooms.plan", unfinished)
    expect run_command("- --svg rooms.plan", input: "tile 600x300\n{unfinished}")
      == CommandResult { exit_code: 2, stderr: "tilelines: --svg would replace a plan\n" }
    expect read_file("rooms.plan") == unfinished
  })
}

fn expect_report(plan: Str, report: Str) {
  with_tool(() => {
    expect run_command("-", input: plan) == CommandResult { stdout: report }
  })
}

test "a piece with a thin neck isn't called sound" with scenarios {
  plan = """
    tile 600x600
    joint 3
    box 4
    room a 0,0 1213x1213
    cabinet p 0,910 890x303
    cabinet q 910,0 303x890
    """
  expect_report(plan, """
    Layout
      600x600 tiles, laid straight, in rows that run east-west.
      Joints 3 mm, wall gaps 5 mm, blade 2 mm.
      Floor 932,029 mm2 = tile 902,478 + joints 5,391 + gaps 24,160.

    Starting lines
      Line A runs east-west for 910 mm, at y = 5.
        Its west end is 5 mm north of the south wall of room a.
        Its east end is 5 mm north of the south wall of room a.
      Line B runs north-south for 910 mm, at x = 5.
        Its south end is 5 mm east of the west wall of room a.
        Its north end is 5 mm east of the west wall of room a.
      Lay a whole tile north of line A and east of line B, with its edges on both.

    To buy
      2 boxes of 4, for 4 tiles and 1 spare (10%).
      1 laid whole, and 3 cut into 3 pieces.

    Slivers
      Under 200 mm, at a neck: no. 3.

    Cut list
      Sizes are east-west by north-south, and positions are of south-west corners. `Lay at` is on the
      plan, and `Size`, `Factory` and notches are of the piece as it's laid. Mark all of a tile's
      pieces first, with the uncut tile as it would lie on the floor: each is its `Size` at `Mark at`,
      unless a note says what size to mark. Turn a piece after it's cut. Right is clockwise.
      No.  Room  Lay at   Size     Factory  Tile  From      Mark at  Turn  Notes
        1  a     608,5    297x600  N-SW     1     new tile  0,0
        2  a     5,608    600x297  -ESW     2     new tile  0,0
        3  a     608,608  600x600  NESW     3     new tile  0,0            notch 303x287 at 297,0; notch 287x303 at 0,297; neck of 14 mm

    """)
}

test "a neck that's no sliver can still be the thinnest place" with scenarios {
  plan = """
    tile 600x600
    joint 3
    box 4
    sliver 100
    room a 0,0 1213x1213
    cabinet p 0,1000 850x213
    cabinet q 1000,0 213x850
    """
  expect_report(plan, """
    Layout
      600x600 tiles, laid straight, in rows that run east-west.
      Joints 3 mm, wall gaps 5 mm, blade 2 mm.
      Floor 1,109,269 mm2 = tile 1,079,178 + joints 5,931 + gaps 24,160.

    Starting lines
      Line A runs east-west for 1000 mm, at y = 5.
        Its west end is 5 mm north of the south wall of room a.
        Its east end is 5 mm north of the south wall of room a.
      Line B runs north-south for 1000 mm, at x = 5.
        Its south end is 5 mm east of the west wall of room a.
        Its north end is 5 mm east of the west wall of room a.
      Lay a whole tile north of line A and east of line B, with its edges on both.

    To buy
      2 boxes of 4, for 4 tiles and 1 spare (10%).
      1 laid whole, and 3 cut into 3 pieces.

    Slivers
      None under 100 mm. The thinnest piece is 197 mm.

    Cut list
      Sizes are east-west by north-south, and positions are of south-west corners. `Lay at` is on the
      plan, and `Size`, `Factory` and notches are of the piece as it's laid. Mark all of a tile's
      pieces first, with the uncut tile as it would lie on the floor: each is its `Size` at `Mark at`,
      unless a note says what size to mark. Turn a piece after it's cut. Right is clockwise.
      No.  Room  Lay at   Size     Factory  Tile  From      Mark at  Turn  Notes
        1  a     608,5    387x600  N-SW     1     new tile  0,0
        2  a     5,608    600x387  -ESW     2     new tile  0,0
        3  a     608,608  600x600  NESW     3     new tile  0,0            notch 213x247 at 387,0; notch 247x213 at 0,387

    """)
}
