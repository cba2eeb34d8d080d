// What `--svg` draws, and which files it will and won't replace.
import server/scenarios { CommandResult, read_file, read_file_bytes, run_command, write_file }
import ../main { closet, key, with_tool }

const dining_drawing: [u8] = embed "dining.svg"

test "the whole report and drawing for two rooms, from a file with CR LF and comments"
    with scenarios {
  plan = """
    # Dining room and nook, with no wall between them.
    tile 300x600   # either order
    joint 3
    box 6

    blade 3
    spare 15
    grain one-way
    pattern half
    rows east-west
    room dining 0,0 1500x1000
    room nook 1500,200 500x800

    """
  expected = """
    Layout
      600x300 tiles, staggered by half, in rows that run east-west.
      Joints 3 mm, wall gaps 5 mm, blade 3 mm.
      Floor 1,900,000 mm2 = tile 1,845,452 + joints 24,648 + gaps 29,900.

    Starting lines
      Line A runs east-west for 2000 mm, at y = 508.
        Its west end is 492 mm south of the north wall of room dining.
        Its east end is 308 mm north of the south wall of room nook.
      Line B runs north-south for 1000 mm, at x = 1160.
        Its south end is 340 mm west of the east wall of room dining.
        Its north end is 840 mm west of the east wall of room nook.
      Lay a whole tile north of line A and east of line B, with its edges on both.
      Going north from line A, rows start 0, 302 mm east of line B, and then repeat.

    To buy
      3 boxes of 6, for 13 tiles and 2 spares (15%).
      4 laid whole, and 9 cut into 11 pieces.

    Slivers
      None under 100 mm. The thinnest piece is 184 mm.

    Cut list
      {key}
      No.  Room    Lay at    Size     Factory  Tile  From         Mark at  Turn  Notes
        1  dining  5,5       549x197  NE--     1     new tile     51,103
        2  dining  557,5     600x197  NE-W     2     new tile     0,103
        3  dining  1160,5    335x197  N--W     3     new tile     0,103
        4  dining  5,811     248x184  -ES-     3     offcut of 3  352,0
        5  dining  5,205     248x300  NES-     4     new tile     352,0
        6  nook    1763,508  232x300  N-SW     4     offcut of 5  0,0
        7  dining  5,508     549x300  NES-     5     new tile     51,0
        8  dining  256,811   600x184  -ESW     6     new tile     0,0
        9  dining  859,811   600x184  -ESW     7     new tile     0,0
       10  nook    1462,205  533x300  N-SW     8     new tile     0,0
       11  nook    1462,811  533x184  --SW     9     new tile     0,0

    """
  with_tool(() => {
    write_file("dining.plan", plan.replace("\n", "\r\n"))
    expect run_command("dining.plan --svg floor.svg") == CommandResult { stdout: expected }
    expect read_file("floor.svg") == dining_drawing.utf8()
  })
}

test "the drawing numbers each piece, and escapes names" with scenarios {
  with_tool(() => {
    expect run_command("- --svg out.svg", input: closet.replace("closet", "<a&b>")).exit_code == 0
    picture = read_file("out.svg") else ""
    expect picture.starts_with("<svg ") and picture.contains(">&lt;a&amp;b&gt;</text>")
    expect [1, 2, 3, 4, 5].map(number => picture.count(">{number}</text>")) == [1, 1, 1, 1, 0]
  })
}

fn refusal() -> CommandResult {
  CommandResult { exit_code: 2, stderr: "tilelines: --svg would replace a plan\n" }
}

// Whether the drawing is refused, and the file left as it was. Otherwise it has to be replaced.
fn is_spared(contents: [u8]) -> Bool {
  write_file("target", contents)
  outcome = run_command("closet --svg target")
  after = read_file_bytes("target") else panic("the file is still there")
  if outcome.exit_code == 0 {
    expect after.starts_with("<svg ")
    return false
  }

  expect outcome == refusal()
  expect after == contents
  true
}

test "no plan is lost to a drawing, whichever plan is read and however" with scenarios {
  edited = closet.replace("200x200", "300x300")
  (source, input) = each(("closet", ""), ("other", ""), ("-", closet), ("-", edited[..]))
  target = each("closet", "./closet")
  with_tool(() => {
    write_file("other", edited)
    expect run_command("{source} --svg {target}", input: input) == refusal()
    expect read_file("closet") == closet
  })
}

test "the drawing doesn't replace a plan that lacks its tile line" with scenarios {
  unfinished = "joint 3\nbox 8\nroom hall 0,0 1200x2400\n"
  with_tool(() => {
    write_file("rooms.plan", unfinished)
    expect run_command("- --svg rooms.plan", input: "tile 600x300\n{unfinished}") == refusal()
    expect read_file("rooms.plan") == unfinished
  })
}

test "a file with a room line is spared, whatever bytes are around it" (
  before: List<u8>,
  rest: List<u8>,
) with scenarios {
  with_tool(() => { expect is_spared(concat([before, "\nroom ", rest])) })
}

test "a room line counts however it's begun and ended" with scenarios {
  start = each("", " \t", "\u{feff}", "joint x\r\n")
  end = each("", "\r\n", "\thall", "# to be measured")
  with_tool(() => { expect is_spared("{start}room{end}") })
}

test "a file that has a plan's settings, and no room yet, is spared" with scenarios {
  settings = "tile 600x300\njoint 3\nbox 8\n"
  with_tool(() => {
    expect is_spared(settings)

    write_file("tiles.plan", settings)
    expect run_command("- --svg tiles.plan", input: "{settings}room hall 0,0 1200x2400\n")
      == refusal()
    expect read_file("tiles.plan") == settings
  })
}

test "the word room doesn't make a plan unless it's first on its line" with scenarios {
  with_tool(() => {
    for text in ["# room a 0,0 9x9", "the room", "rooms 3", "bedroom a", "Room a", "room,area"] {
      expect not is_spared("joint 3\n{text}\n")
    }
  })
}

test "the drawing replaces a file that isn't a plan" with scenarios {
  with_tool(() => {
    expect run_command("closet --svg out").exit_code == 0
    picture = read_file("out") else panic("the drawing was saved")
    earlier: List<List<u8>> = [[], [0xff], copy picture.replace("closet", "attic").bytes]
    for contents in earlier {
      write_file("out", contents)
      expect run_command("closet --svg out").exit_code == 0
      expect read_file("out") == picture
    }
  })
}
