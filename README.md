# Floor Tile Starting Lines

`tilelines` positions one tile pattern across connected rooms, so that thin pieces are few and out
of sight. It tries every position to the millimeter, with the rows running each way, and prints two
starting lines, how many boxes to buy, and a numbered cut list that reuses offcuts.

    stet build -o tmp/tilelines
    tmp/tilelines examples/flat.plan
    tmp/tilelines examples/flat.plan --svg tmp/flat.svg    # also draws the numbered pieces

`-` reads the plan from standard input. The exit code is 1 for a mistake in the plan, 2 for a wrong
command line or a file that can't be read, and 3 if the output can't be written.

## The plan
Lengths are whole millimeters. x grows to the east and y to the north. `#` starts a comment.

    tile 600x300
    joint 3
    box 8
    pattern half

    room kitchen 0,0 3620,0 3620,3050 1200,3050 1200,2440 0,2440
    room hall 3730,0 1260x4300
    door kitchen 3620,900 110x820
    cabinet counter 0,0 2400x600

A place has a one-word name, and then either its south-west corner and size, or all its corners.

| Place | What it is |
|-|-|
| `room` | The faces of a room's walls. Rooms that touch have no wall between them. |
| `door` | The floor in a doorway, through the thickness of the wall. |
| `cabinet` | Something fixed inside a room, which is tiled around. |
| `hidden` | Floor that's tiled but out of sight, as under a fridge. |

| Setting | Default | What it is |
|-|-|-|
| `tile` | required | Its size, up to 10 m a side. Rows run along the longer side. |
| `joint` | required | The width between tiles. |
| `box` | required | The tiles in a box. |
| `pattern` | `straight` | Or staggered by a `half` or a `third`. |
| `rows` | both are tried | `east-west` or `north-south`. |
| `gap` | 5 | The space that's left at walls and cabinets. |
| `blade` | 2 | The width that a cut takes. |
| `sliver` | a third of the shorter side | A piece that's thinner than this is penalized. |
| `spare` | 10 | The percentage of extra tiles to buy. |
| `grain` | `lengthwise` | An offcut may get a half turn. `plain` also allows quarter turns, and `one-way` none. |

## How a position is chosen
Each millimeter of the floor's edge costs `sliver × (sliver − width) ÷ width` if the piece there is
too thin, which includes the thin arm of a notched tile. That's multiplied by 200 in a doorway, 30
within 300 mm of one, 20 on a wall that faces one, 10 on other walls, 3 at a cabinet and 1 in a
hidden place. The lowest total wins, and ties go to the widest and most even cuts. Some floors have
no position without slivers, so the report lists those that are left.

## What's proved, and what's only tested
Proved, for every run that gives an answer:
- The floor is exactly the rooms and doorways without the cabinets. The part that's tiled is exactly
  what's at least a wall gap from its edges. Turning a list of corners into a shape is only tested.
- Cutting that part along the joints covers each millimeter once where the one shared pattern has
  tile, and covers nothing else. Gathering the results into whole tiles and pieces is only tested.
- Every piece is cut exactly once, from inside a tile of the plan's size, and at least a blade's
  width from every other. It's only turned as the grain allows, and then has a factory edge on each
  side that lies on a joint. Working out each piece's size and sides is only tested.
- The boxes hold all the whole and cut tiles. For a given count of tiles and percentage of spares,
  they're the fewest that hold both.

Only tested, on small generated houses that a model checks a millimeter at a time: that the pattern
has the plan's tile and joint, that no position has a lower penalty, that the starting lines are where
the report says, and the list's numbering. Reading the plan, the report's wording and the drawing are
tested by examples.

Offcuts are paired largest piece first, which doesn't always use the fewest tiles possible.

A hundred rooms with 130,000 tiles take about half a second. Memory grows by about 200 bytes a tile.
