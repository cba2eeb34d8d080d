# Floor Tile Starting Lines

`tilelines` positions one tile pattern across connected rooms, so that thin pieces are few and out
of sight. It tries every position to the millimeter, with the rows running each way, and prints two
starting lines, how many boxes to buy, and a numbered cut list that reuses offcuts.

    stet build -o tmp/tilelines
    tmp/tilelines examples/flat.plan
    tmp/tilelines examples/flat.plan --svg tmp/flat.svg    # also draws the numbered pieces

`-` reads the plan from standard input. The exit code is 1 for a mistake in the plan, 2 for a wrong
command line or a plan that can't be read, and 3 if the output can't be written. A closed pipe, as
after `| head`, ends it quietly with 141.

`--svg` won't replace a plan, and exits with 2. A file counts as one if any of its lines has `room`
as its first word, whatever else is wrong with it. A file with no such line is replaced, unless it
has all the required settings and no mistake. So a list of just doors or cabinets isn't spared, and
nor is a plan that was saved as UTF-16.

## The plan
Lengths are whole millimeters. x grows to the east and y to the north. `#` starts a comment.

    tile 600x300
    joint 3
    box 8
    pattern half

    room kitchen 0,0 3620,0 3620,3050 1200,3050 1200,2440 0,2440
    room hall 3730,0 1260x4300
    door kitchen 3620,900 110x820
    cabinet counter 0,0 2400x600

A place has a one-word name, and then either its south-west corner and size, or all its corners.

| Place | What it is |
|-|-|
| `room` | The faces of a room's walls. Rooms that touch have no wall between them. |
| `door` | The floor in a doorway, through the thickness of the wall. |
| `cabinet` | Something fixed inside a room, which is tiled around. |
| `hidden` | Floor that's tiled but out of sight, as under a fridge. |

| Setting | Default | What it is |
|-|-|-|
| `tile` | required | Its size, up to 10 m a side. Rows run along the longer side. |
| `joint` | required | The width between tiles. |
| `box` | required | The tiles in a box. |
| `pattern` | `straight` | Or staggered by a `half` or a `third`. |
| `rows` | both are tried | `east-west` or `north-south`. |
| `gap` | 5 | The space that's left at walls and cabinets. |
| `blade` | 2 | The width that a cut takes. |
| `sliver` | a third of the shorter side | A piece that's thinner than this is penalized. |
| `spare` | 10 | The percentage of extra tiles to buy. |
| `grain` | `lengthwise` | An offcut may get a half turn. `plain` also allows quarter turns, and `one-way` none. |

## How a position is chosen
Each millimeter of the floor's edge costs `sliver × (sliver − width) ÷ width` if the piece there is
too thin, which includes the thin arm of a notched tile. That's multiplied by 200 in a doorway, 30
within 300 mm of one, 20 on a wall that faces one, 10 on other walls, 3 at a cabinet and 1 in a
hidden place. Where a joint runs into the edge, there's no piece, and so no cost. The lowest total
wins, and ties go to the widest and most even cuts. Some floors have no position without slivers, so
the report lists those that are left.

Necks are reported but not avoided. A piece's neck is the shortest line through it, diagonal or
square, between two inside corners that point opposite ways. It counts if it's thinner than the
piece's thinnest place square across. One that's under `sliver` is listed, and drawn as a sliver,
but adds no penalty, and the piece isn't split.

If the tiled area ends inside a joint, no tile is cut for it, and the joint widens the wall gap. That
saves cuts, so it isn't avoided either. The Layout section ends with a line for each place where it
happens, such as `Tiles stop up to 15 mm from the north wall of room a.`

## What's proved, and what's only tested
The proofs start from the plan once it's been read, and stop before the report is worded. They hold
for every run that gives an answer. That a valid plan gets one is only tested. The numbers are the
rules in NOTES.md.

| Rule | Proved | Only tested |
|-|-|-|
| 1, 2 | The floor is exactly the plan's rooms and doorways without its cabinets. Each millimeter that's at least a wall gap from its edges, and isn't joint, has exactly one whole tile or piece, and nothing lies anywhere else. Each is a tile of one pattern, or part of one where it lies. That pattern has the plan's tile, joint, stagger and `rows`. | Turning a list of corners into a shape. That a tile is only split where a wall or a cabinet parts it, and is listed as whole if it needs no cut. |
| 3 | No slide of the pattern or its mirror image, however long, with the rows running any way that the plan allows, has a smaller penalty for slivers at the edges that were found. | Finding those edges, how far each is from the opposite one, and how plainly it's seen. That there's a penalty exactly when a piece is too thin. How ties are broken. Which pieces are listed as slivers. |
| 4 | Every piece is cut exactly once, at its own size, from inside a tile of the plan's size, and at least a blade's width from the others. The cut list's entries are those cuts, each once, and any two with the same tile number leave room for the blade. A piece's outer rectangle without its notches is exactly its shape. | That cuts right across can part a tile's pieces. Which piece left an offcut. The printed rows. |
| 5 | A piece is only turned as the grain allows. It then has a factory edge on each side that's on a side of its tile in the pattern. | That its other edges meet only the wall gap. The printed rows. |
| 6 | The boxes hold all the whole and cut tiles, and every cut tile gives a piece. For that count of tiles and the plan's spares, they're the fewest that hold both. | That a piece is cut from a larger piece's unused offcut, when one suits it. The printed counts. |
| 7 | If any tile is whole, the lines cross at the south-west corner of one. | The distances from the walls, the shifts of the rows, and where the first piece goes if no tile is whole. |
| 8 | Nothing. | That `--svg` spares a file with a `room` line, by examples and with generated bytes around the line. |
| 9 | A piece's entry in the cut list has a thin neck exactly when two of its inside corners point at each other, from nearer than both `sliver` and its thinnest width square across. | Measuring square across, and the listing of pieces that are too thin that way. That the line between those corners stays in the piece, and no other neck is shorter. The printed notes and lines, and the drawing's color. |
| 10 | Nothing. | That every widened gap is reported, and no other, by holding a tape to each millimeter of wall. |

Most of the tests use small generated houses, which a model checks a millimeter at a time. They have
L-shaped rooms, rooms that touch, up to three doors, a cabinet, a hidden place, and tiles that may
be too large to lay whole. Some tests also use a room that's crowded with up to five cabinets. One
test marks, cuts, turns, notches and lays each printed row, and then finishes the floor with the
whole tiles. Others measure the lines from the walls that the report names, read each house back
from a plan, compare the drawing with the cut list, and check that a house is tiled equally well
whichever way round it's drawn. The messages for a plan's mistakes are tested by examples.

Offcuts are paired largest piece first, which doesn't always use the fewest tiles possible.

A hundred rooms with 130,000 tiles take under a second. Memory grows by about 200 bytes a tile.
Pairing takes time by the square of the number of cut pieces: 7 seconds for 38,000. The search takes
time by a tile's area with its joint: a second for a flat in thirds of 3200x1600.
