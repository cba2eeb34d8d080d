# Floor Tile Starting Lines

Where a tiler lays the first tile decides every cut in the house, and a poor choice leaves thin
pieces, called slivers, at walls and doorways. `tilelines` makes that choice from a plan of the
rooms. It tries one pattern across the whole floor at every position, to the millimeter, with the
rows running each way, so that slivers are few and out of sight. It then prints two chalk lines to
start from, how many boxes to buy, and a numbered cut list that reuses offcuts.

## A first plan
This is examples/bath.plan. It asks for tiles of 600 by 300 mm, with joints of 3 mm, sold 8 to a box
and staggered by half a tile. Each place has a name, a south-west corner and a size. A corner is
given in millimeters east and north of any point that you choose.

    # A small bathroom, with a doorway to the south and boxed-in pipes in one corner.
    tile 600x300
    joint 3
    box 8
    pattern half

    room bath 0,0 1500x1100
    door entry 200,-100 700x100
    cabinet pipes 1300,900 200x200

Build the program and run it, from the top of this project:

    stet build -o tmp/tilelines
    tmp/tilelines examples/bath.plan

It prints this report:

    Layout
      600x300 tiles, staggered by half, in rows that run east-west.
      Joints 3 mm, wall gaps 5 mm, blade 2 mm.
      Floor 1,680,000 mm2 = tile 1,631,704 + joints 21,396 + gaps 26,900.
      Door entry opens only into room bath.
      Tiles stop up to 8 mm from the east wall of room bath.

    Starting lines
      Line A runs east-west for 1500 mm, at y = 492.
        Its west end is 492 mm north of the south wall of room bath.
        Its east end is 408 mm south of cabinet pipes.
      Line B runs north-south for 1200 mm, at x = 590.
        Its south end is 310 mm west of the east side of door entry.
        Its north end is 590 mm east of the west wall of room bath.
      Lay a whole tile north of line A and east of line B, with its edges on both.
      Going north from line A, rows start 0, 302 mm east of line B, and then repeat.

    To buy
      2 boxes of 8, for 10 tiles and 1 spare (10%).
      4 laid whole, and 6 cut into 8 pieces.

    Slivers
      None under 100 mm. The thinnest piece is 100 mm.

    Cut list
      Sizes are east-west by north-south, and positions are of south-west corners. `Lay at` is on the
      plan, and `Size`, `Factory` and notches are of the piece as it's laid. Mark all of a tile's
      pieces first, with the uncut tile as it would lie on the floor: each is its `Size` at `Mark at`,
      unless a note says what size to mark. Turn a piece after it's cut. Right is clockwise.
      No.  Room  Lay at    Size     Factory  Tile  From         Mark at  Turn  Notes
        1  bath  5,-95     582x281  NE--     1     new tile     18,19          notch 200x100 at 0,0
        2  bath  590,-95   600x281  NE-W     2     new tile     0,19           notch 295x100 at 305,0
        3  bath  5,492     582x300  NES-     3     new tile     18,0
        4  bath  1193,492  302x300  N-SW     4     new tile     0,0
        5  bath  5,189     281x300  NES-     4     offcut of 4  319,0
        6  bath  5,795     281x300  NES-     5     new tile     319,0
        7  bath  1193,5    302x181  N--W     5     offcut of 6  0,119
        8  bath  892,795   600x300  NESW     6     new tile     0,0            notch 197x200 at 403,100

To also get a drawing of the floor, with its starting lines and numbered pieces, add `--svg`:

    tmp/tilelines examples/bath.plan --svg tmp/bath.svg

## Reading the report
**Layout** repeats the settings, says which way the rows run, and divides the floor's area among
tile, joints and wall gaps. It then names each door that leads into just one place, in case that's a
mistake, and each wall where the tiles stop farther off than the usual gap.

**Starting lines** says where to snap two chalk lines. Measure each end of a line from the wall or
cabinet that's named, and not from the gap beside it. Here, line A goes from a mark 492 mm north of
the south wall to a mark 408 mm south of the pipes. The first tile goes in the north-east angle of
the two lines, and every other tile follows from it. With a staggered pattern, the last sentence
gives each row's shift: here the first row has a tile that starts on line B, the next has one that
starts 302 mm east of it, and so on in turn. If no whole tile fits, the report says which piece to
lay first, and how far it reaches west of line B.

**To buy** counts the tiles that are laid whole and those that are cut, adds the spares, and rounds
up to whole boxes.

**Slivers** gives the numbers of the pieces that are too thin, grouped by where they are, as in
`Under 100 mm, along a wall: no. 2, 4.` If there are none, it gives the thinnest piece's width.

**Cut list** has a row for each piece. The pieces that come from one tile are listed together. Sizes
are east-west by north-south, and positions are of south-west corners.

| Column | What it gives |
|-|-|
| `No.` | The piece's number, which Slivers and the drawing also use. |
| `Room` | The room or doorway that it lies in. |
| `Lay at` | Where it goes on the plan. |
| `Size` | Its outer rectangle as it's laid, before any notch is cut. |
| `Factory` | The sides that need the tile's own uncut edge, because they lie along a joint: north, east, south and west, with `-` for a side that doesn't. |
| `Tile` | The number of the tile that it's cut from. |
| `From` | Whether it begins a `new tile`, or uses an offcut that an earlier piece left. |
| `Mark at` | Where to mark it on the uncut tile, with that tile lying as it would on the floor. |
| `Turn` | How to turn it once it's cut, if at all: `half`, `quarter right` (clockwise) or `quarter left`. |
| `Notes` | Anything else about it, from the table below and in that order. |

So pieces 4 and 5 above share tile 4. Piece 4 is the tile's western 302 mm, and piece 5 is its
eastern 281 mm, which begins 319 mm along.

| Note | What it means |
|-|-|
| `mark 489x300` | Mark this size on the tile, in place of `Size`. They differ if the piece gets a quarter turn, or is cut oversize. |
| `only 5 mm extra east-west` | The tile has no room for all the `oversize` that the plan asks for. |
| `notch 200x100 at 0,0` | Cut out this rectangle. Its position is from the south-west corner of the piece as it's laid. |
| `closed hole, split it for a post` | The piece surrounds an opening, so it has to be split to go around a post. |
| `sliver of 81 mm` | The piece is too thin, and this is its least width square across. |
| `neck of 14 mm` | The piece is too thin between two inside corners, and this is its width there. |

## Writing a plan
Lengths are whole millimeters. x grows to the east and y to the north. `#` starts a comment.

Each line gives a place, a setting or an alignment. A place has a one-word name, and then either its
south-west corner and size, or all its corners. These are from examples/flat.plan:

    room hall 3730,0 1260x4300
    room kitchen 0,0 3620,0 3620,3050 1200,3050 1200,2440 0,2440

| Place | What it is |
|-|-|
| `room` | The faces of a room's walls. Rooms that share a side have no wall between them. |
| `door` | The floor in a doorway, through the thickness of the wall. |
| `cabinet` | Something fixed inside a room, which is tiled around. |
| `hidden` | Floor that's tiled but out of sight, as under a fridge. |

| Setting | Default | What it is |
|-|-|-|
| `tile` | required | Its size, up to 10 m a side. Rows run along the longer side. |
| `joint` | required | The width between tiles. |
| `box` | required | The tiles in a box. |
| `pattern` | `straight` | Or staggered by a `half` or a `third`. |
| `rows` | both are tried | `east-west` or `north-south`. |
| `gap` | 5 | The space that's left at walls and cabinets. |
| `blade` | 2 | The width that a cut takes. |
| `oversize` | 0 | Extra tile, up to 100, on each cut side of a piece, to trim as it's laid. |
| `sliver` | a third of the shorter side | A piece that's thinner than this is penalized. |
| `spare` | 10 | The percentage of extra tiles to buy. |
| `grain` | `lengthwise` | An offcut may get a half turn. `plain` also allows quarter turns, and `one-way` none. |

## Alignments
To center the pattern, start it with full tiles or match tile that's already laid, add any number of
these lines, anywhere in the plan:

    center joint x door front
    center either y room hall within 20
    full south door front
    laid 1200,-303

| Line | What it asks for |
|-|-|
| `center` | The middle of a `tile`, of a `joint` or of `either` has the same `x`, or `y`, as the place's middle. |
| `full` | Tiles start uncut one wall gap from the place's `north`, `east`, `south` or `west` side: inside a room or door, and outside a cabinet. |
| `laid` | A tile has its south-west corner at this point, which may be off the floor. To match staggered tile, give `rows` and a second `laid` in the next row. |

The place is a `room`, `door` or `cabinet`, and its sides and middle are those of its outer
rectangle. The lines speak of the endless pattern, even where a wall cuts it. Along staggered rows,
`center` and `full` go by the row that holds the place's middle, rounded down. The joint north or
east of a row counts as part of it.

`center` and `laid` may end with `within N`, from 0 to 10,000, which lets them be up to N mm off.
That's the distance to the nearest such middle, rounded down, so half a millimeter counts as none.
For `laid` it's the larger of the x and y distances, to the corner that makes this least.

If no position keeps every alignment, that's a mistake in the plan, and the message names the first
line that can't be kept together with those above it. Otherwise a section follows Layout:

    Alignment
      A joint is centered in x on door front.
      A tile is centered in y on room hall, 12 mm off.
      Thin pieces: 3, or 0 without alignment. Boxes: 14, or 13 without.

For `either` it names the nearer of tile and joint, and the tile in a tie. The last line counts the
pieces that Slivers lists and the boxes to buy, and what the same plan gets with no alignments.

## Cutting oversize
Walls wander, so `oversize 10` marks each piece 10 mm larger on every side that has a `-` under
`Factory`. Notches get no extra. The row's notes then begin with the size to mark on the uncut tile,
as in `mark 489x300; notch 230x119 at 0,181`, and `Mark at` is that rectangle's south-west corner.
`Lay at`, `Size`, `Factory`, notches, slivers, necks, the areas and the drawing describe the piece
once it's trimmed. Fewer offcuts may be large enough, so it can take more tiles, and the pieces may
be numbered differently.

A piece that's nearly whole gets only as much extra as its tile has: one of 595 mm is marked at 600
on a tile of 600. With `grain plain`, it gets a quarter turn instead if that makes room for it all.
A piece that gets less than was asked for says so after `mark`, as in
`mark 600x300; only 5 mm extra east-west`. There's one such note for each direction that's short, as
the piece is laid, and it gives the extra for both sides together.

## How a position is chosen
Each millimeter of the floor's edge costs `sliver × (sliver − width) ÷ width` if the piece there is
too thin, which includes the thin arm of a notched tile. That's multiplied by 200 in a doorway, 30
within 300 mm of one, 20 on a wall that faces one, 10 on other walls, 3 at a cabinet and 1 where
it's hidden. Where a joint runs into the edge, there's no piece, and so no cost. Of the positions
that keep the alignments and `rows`, the lowest total wins, and ties go to the widest and most even
cuts. Being less far off an alignment earns nothing. Some floors have no position without slivers,
so the report lists those that are left.

A millimeter of edge is only hidden if the `hidden` places, taken together, cover everything from it
to the far side of the piece there, square across. Otherwise it counts as it would without them, for
the penalty, the ties and the list. So a skirting doesn't hide a sliver that's wider than it covers.

## Fine points

### Necks and holes
Necks are reported but not avoided. A piece's neck is the shortest line through it, diagonal or
square, between two inside corners that point opposite ways. It counts if it's thinner than the
piece's thinnest place square across. One that's under `sliver` is listed, and drawn as a sliver,
but adds no penalty, and the piece isn't split.

Holes aren't avoided either, and the piece isn't split, since a plan can't tell a post from a drain.
Notches that touch, even at a point, make one opening. If any opening reaches no side of the piece's
outer rectangle, its last notch is followed by `closed hole, split it for a post`.

### Widened gaps and doors
If the tiled area ends inside a joint, no tile is cut for it, and the joint widens the wall gap.
That saves cuts, so it isn't avoided either. The Layout section ends with a line for each place
where it happens, such as `Tiles stop up to 15 mm from the north wall of room a.`

A plan can't tell a threshold from a door that's mistyped a little short, so neither is refused if
the floor is connected. Instead, Layout names each door that shares some length of its edge with
exactly one other room or door, as in `Door two opens only into room a.` Touching at a corner
doesn't count. A door that adjoins two places gets no line, even if it's mistyped.

### Input, exit codes and files
To read the plan from standard input, give `-` in place of its name.

The exit code is 1 for a mistake in the plan, 2 for a wrong command line or a plan that can't be
read, and 3 if the output can't be written. A closed pipe, as after `| head`, ends it quietly with
141.

`--svg` won't replace a plan, and exits with 2. A file counts as one if any of its lines has `room`
as its first word, whatever else is wrong with it. A file with no such line is replaced, unless it
has all the required settings and no mistake. So a list of just doors or cabinets isn't spared, and
nor is a plan that was saved as UTF-16.

### Offcuts
Offcuts are paired largest piece first, which doesn't always use the fewest tiles possible.

### Time and memory
A hundred rooms with 130,000 tiles take under a second. Memory grows by about 200 bytes a tile.
Pairing takes time by the square of the number of cut pieces: 7 seconds for 38,000. The search takes
time by a tile's area with its joint: a second for a flat in thirds of 3200x1600. A plan with
alignments is also worked out without them, so it takes up to about twice as long, and 10,000
alignments add about 3 seconds with 600x300 tiles in thirds.
Scattering 5,000 hidden places over one room adds about as much.

## What's proved, and what's only tested
What's proved holds for every plan that gets an answer, and `stet prove --thorough` checks it.
What's only tested has been tried on examples and generated plans, by
`stet test --thorough --scripts`.

The proofs are about the work between reading the plan and wording the report. Reading the plan is
only tested, with its defaults and the shapes of its places. So are the report's words and numbers
as they're printed, the drawing, and that a valid plan gets an answer at all. Each promise below
says what else is only tested.

**One pattern covers the floor exactly.** It's proved that the floor is the plan's rooms and
doorways, without its cabinets. Each millimeter of it that isn't wall gap or joint has exactly one
whole tile or piece, and nothing lies anywhere else. They all belong to one pattern, with the plan's
tile, joint, stagger and `rows`. It's only tested that a tile is split just where a wall or a
cabinet parts it, and that it counts as whole if it needs no cut.

**The position is the best one.** It's proved that no position that keeps `rows` and the alignments
has a smaller penalty for slivers, at the floor's edges that were found. That includes the pattern's
mirror image, and with no alignments, only `rows` limits the position. Finding those edges is only
tested, along with how far apart they are, how plainly each is seen, and how far in it's hidden. So
is how ties are broken, and that there's a penalty exactly when a piece is too thin square across.

**Alignments are kept.** It's proved that the position is within each alignment's tolerance. A clash
is only reported if no position keeps them all, and it names the first that can't be kept with those
above it. The measure of how far off an alignment lies is exactly the distance to the nearest tile
or joint that it goes by. It's only tested that the Alignment section gives that measure, names the
right middle for `either`, counts thin pieces and boxes rightly, and is left out if there are no
alignments.

**Every piece can be cut.** It's proved that each piece is in the cut list once, and fits in a tile
of the plan's size, at least a blade's width from that tile's other pieces. It's marked at its own
size, plus `oversize` on each side that needs no factory edge, or as much of that as the tile holds.
So it's never smaller than its spot on the plan. Its size and notches give exactly its shape. It's
only tested that cuts which go right across can part a tile's pieces, and that `From` names the
piece that left each offcut.

**No cut edge meets a joint.** It's proved that a piece is only turned as the grain allows, and that
it then has a factory edge on each side that lies along a joint of the pattern. It's only tested
that its other edges meet nothing but the wall gap.

**The boxes are just enough.** It's proved that they're the fewest that hold the whole tiles, the
tiles that are cut and the spares, and that every tile that's cut gives a piece. It's only tested
that a piece is cut from a larger piece's unused offcut, when one suits it.

**The starting lines fit the cut list.** It's proved that if any tile is whole, the lines cross at
the south-west corner of one. The distances from the walls, the shifts of the rows, and where the
first piece goes if no tile is whole are only tested.

**Every thin piece is listed.** It's proved that a piece is found to have a thin neck exactly when
two of its inside corners point at each other, and are closer than both `sliver` and its thinnest
width square across. It's only tested that the line between those corners stays in the piece, and
that no other neck is shorter. Measuring square across, and finding the pieces that are too thin
that way, are only tested too.

**A sliver is out of sight only if its thin part is covered.** For the Slivers section this is only
tested, by looking at each point of every printed piece's thin part. For the penalty, it's proved
that an edge counts as hidden exactly when the cover that was found there reaches the far side of
its piece. Finding that cover is only tested.

**`oversize` doesn't change the trimmed pieces.** It's only tested that the position and the trimmed
pieces are the same as without it, though all the proofs hold with any `oversize`. With
`oversize 0`, it's proved that each piece is marked at exactly its own size. That the whole report
is then the same as with no `oversize` is only tested, for some plans.

**A piece that's short of `oversize` says so.** It's proved that a piece, marked as described above,
is found short in a direction exactly when it gets less than was asked for, and that the amount it
does get is right. It's only tested that its row has those notes.

**A piece with a closed hole says so.** It's proved that a piece is found to have one exactly when
some of its notches reach no side of it, and touch none of the rest. It's only tested that its row
has that note.

**Three promises have no proof at all.** That `--svg` spares a plan is tested by examples, and with
generated bytes around a `room` line. That every widened gap is reported, and no other, is tested by
holding a tape to each millimeter of wall. That every door into just one place is named, and no
other, is tested by stepping out of each millimeter of every door.

### How it's tested
Most of the tests use small generated houses, which a model checks a millimeter at a time. They have
L-shaped rooms, rooms that adjoin, up to three doors, a cabinet, a hidden place, and tiles that may
be too large to lay whole. Some tests also use a room that's crowded with up to five cabinets, and
some add up to four more hidden places, or up to four alignments, which a model judges a tile at a
time at every position. One test marks, cuts, turns, trims, notches and lays each printed row, and
then finishes the floor with the whole tiles. Others measure the lines from the walls that the
report names, read each house back from a plan, compare the drawing with the cut list, and check
that a house is tiled equally well whichever way round it's drawn. The messages for a plan's
mistakes are tested by examples.
