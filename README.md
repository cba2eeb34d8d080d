# Floor Tile Starting Lines

`tilelines` positions one tile pattern across connected rooms, so that thin pieces are few and out
of sight. It tries every position to the millimeter, with the rows running each way, and prints two
starting lines, how many boxes to buy, and a numbered cut list that reuses offcuts.

    stet build -o tmp/tilelines
    tmp/tilelines examples/flat.plan
    tmp/tilelines examples/flat.plan --svg tmp/flat.svg    # also draws the numbered pieces

`-` reads the plan from standard input. The exit code is 1 for a mistake in the plan, 2 for a wrong
command line or a plan that can't be read, and 3 if the output can't be written. A closed pipe, as
after `| head`, ends it quietly with 141.

`--svg` won't replace a plan, and exits with 2. A file counts as one if any of its lines has `room`
as its first word, whatever else is wrong with it. A file with no such line is replaced, unless it
has all the required settings and no mistake. So a list of just doors or cabinets isn't spared, and
nor is a plan that was saved as UTF-16.

## The plan
Lengths are whole millimeters. x grows to the east and y to the north. `#` starts a comment.

    tile 600x300
    joint 3
    box 8
    pattern half

    room kitchen 0,0 3620,0 3620,3050 1200,3050 1200,2440 0,2440
    room hall 3730,0 1260x4300
    door kitchen 3620,900 110x820
    cabinet counter 0,0 2400x600

A place has a one-word name, and then either its south-west corner and size, or all its corners.

| Place | What it is |
|-|-|
| `room` | The faces of a room's walls. Rooms that touch have no wall between them. |
| `door` | The floor in a doorway, through the thickness of the wall. |
| `cabinet` | Something fixed inside a room, which is tiled around. |
| `hidden` | Floor that's tiled but out of sight, as under a fridge. |

A plan can't tell a threshold from a door that's mistyped a little short, so neither is refused if
the floor is connected. Instead, Layout names each door that shares some length of its edge with
exactly one other room or door, as in `Door two opens only into room a.` Meeting at a corner doesn't
count. A door that meets two places gets no line, even if it's mistyped.

| Setting | Default | What it is |
|-|-|-|
| `tile` | required | Its size, up to 10 m a side. Rows run along the longer side. |
| `joint` | required | The width between tiles. |
| `box` | required | The tiles in a box. |
| `pattern` | `straight` | Or staggered by a `half` or a `third`. |
| `rows` | both are tried | `east-west` or `north-south`. |
| `gap` | 5 | The space that's left at walls and cabinets. |
| `blade` | 2 | The width that a cut takes. |
| `oversize` | 0 | Extra tile, up to 100, on each cut side of a piece, to trim as it's laid. |
| `sliver` | a third of the shorter side | A piece that's thinner than this is penalized. |
| `spare` | 10 | The percentage of extra tiles to buy. |
| `grain` | `lengthwise` | An offcut may get a half turn. `plain` also allows quarter turns, and `one-way` none. |

## Alignments
To center the pattern, start it with full tiles or match tile that's already laid, add any number of
these lines, anywhere in the plan:

    center joint x door front
    center either y room hall within 20
    full south door front
    laid 1200,-303

| Line | What it asks for |
|-|-|
| `center` | The middle of a `tile`, of a `joint` or of `either` has the same `x`, or `y`, as the place's middle. |
| `full` | Tiles start uncut one wall gap from the place's `north`, `east`, `south` or `west` side: inside a room or door, and outside a cabinet. |
| `laid` | A tile has its south-west corner at this point, which may be off the floor. To match staggered tile, give `rows` and a second `laid` in the next row. |

The place is a `room`, `door` or `cabinet`, and its sides and middle are those of its outer
rectangle. The lines speak of the endless pattern, even where a wall cuts it. Along staggered rows,
`center` and `full` go by the row that holds the place's middle, rounded down. The joint north or
east of a row counts as part of it.

`center` and `laid` may end with `within N`, from 0 to 10,000, which lets them be up to N mm off.
That's the distance to the nearest such middle, rounded down, so half a millimeter counts as none.
For `laid` it's the larger of the x and y distances, to the corner that makes this least.

If no position keeps every alignment, that's a mistake in the plan, and the message names the first
line that can't be kept together with those above it. Otherwise a section follows Layout:

    Alignment
      A joint is centered in x on door front.
      A tile is centered in y on room hall, 12 mm off.
      Thin pieces: 3, or 0 without alignment. Boxes: 14, or 13 without.

For `either` it names the nearer of tile and joint, and the tile in a tie. The last line counts the
pieces that Slivers lists and the boxes to buy, and what the same plan gets with no alignments.

## Cutting oversize
Walls wander, so `oversize 10` marks each piece 10 mm larger on every side that has a `-` under
`Factory`. Notches get no extra. The row's notes then begin with the size to mark on the uncut tile,
as in `mark 489x300; notch 230x119 at 0,181`, and `Mark at` is that rectangle's south-west corner.
`Lay at`, `Size`, `Factory`, notches, slivers, necks, the areas and the drawing describe the piece
once it's trimmed. Fewer offcuts may be large enough, so it can take more tiles, and the pieces may
be numbered differently.

A piece that's nearly whole gets only as much extra as its tile has: one of 595 mm is marked at 600
on a tile of 600. With `grain plain`, it gets a quarter turn instead if that makes room for it all.
A piece that gets less than was asked for says so after `mark`, as in
`mark 600x300; only 5 mm extra east-west`. There's one such note for each direction that's short, as
the piece is laid, and it gives the extra for both sides together.

## How a position is chosen
Each millimeter of the floor's edge costs `sliver × (sliver − width) ÷ width` if the piece there is
too thin, which includes the thin arm of a notched tile. That's multiplied by 200 in a doorway, 30
within 300 mm of one, 20 on a wall that faces one, 10 on other walls, 3 at a cabinet and 1 where
it's hidden. Where a joint runs into the edge, there's no piece, and so no cost. Of the positions
that keep the alignments and `rows`, the lowest total wins, and ties go to the widest and most even
cuts. Being less far off an alignment earns nothing. Some floors have no position without slivers,
so the report lists those that are left.

A millimeter of edge is only hidden if the `hidden` places, taken together, cover everything from it
to the far side of the piece there, square across. Otherwise it counts as it would without them, for
the penalty, the ties and the list. So a skirting doesn't hide a sliver that's wider than it covers.

Necks are reported but not avoided. A piece's neck is the shortest line through it, diagonal or
square, between two inside corners that point opposite ways. It counts if it's thinner than the
piece's thinnest place square across. One that's under `sliver` is listed, and drawn as a sliver,
but adds no penalty, and the piece isn't split.

Holes aren't avoided either, and the piece isn't split, since a plan can't tell a post from a drain.
Notches that touch, even at a point, make one opening. If any opening reaches no side of the piece's
outer rectangle, its last notch is followed by `closed hole, split it for a post`.

If the tiled area ends inside a joint, no tile is cut for it, and the joint widens the wall gap. That
saves cuts, so it isn't avoided either. The Layout section ends with a line for each place where it
happens, such as `Tiles stop up to 15 mm from the north wall of room a.`

## What's proved, and what's only tested
The proofs cover the work between reading the plan and wording the report. Reading the plan is only
tested, with its defaults and the shapes of its places. So are the report's words and numbers as
they're printed, the drawing, and that a valid plan gets an answer at all. The table gives what else
is only tested.

| Rule | Proved | Only tested |
|-|-|-|
| One pattern covers the floor exactly | The floor is the plan's rooms and doorways, without its cabinets. Each millimeter of it that isn't wall gap or joint has exactly one whole tile or piece, and nothing lies anywhere else. They all belong to one pattern, with the plan's tile, joint, stagger and `rows`. | That a tile is only split where a wall or a cabinet parts it, and counts as whole if it needs no cut. |
| The position is the best | No position that keeps `rows` and the alignments has a smaller penalty for slivers, at the floor's edges that were found. That includes the pattern's mirror image. | Finding those edges, how far apart they are, how plainly each is seen, and how far in it's hidden. That there's a penalty exactly when a piece is too thin square across. How ties are broken. |
| Every piece can be cut | Each piece is in the cut list once. It fits in a tile of the plan's size, at least a blade's width from that tile's other pieces. It's marked at its own size, plus `oversize` on each side that needs no factory edge, or as much of that as the tile holds. So it's never smaller than its spot on the plan. Its size and notches give exactly its shape. | That a tile's pieces can be parted by cuts that go right across. Which piece left each offcut. |
| No cut edge meets a joint | A piece is only turned as the grain allows. Once turned, it has a factory edge on each side that lies along a joint of the pattern. | That its other edges meet only the wall gap. |
| The boxes are just enough | They're the fewest that hold the whole tiles, the tiles that are cut and the spares. Every tile that's cut gives a piece. | That a piece is cut from a larger piece's unused offcut, when one suits it. |
| The starting lines fit the cut list | If any tile is whole, the lines cross at the south-west corner of one. | The distances from the walls, the shifts of the rows, and where the first piece goes if no tile is whole. |
| `--svg` spares a plan | Nothing. | All of it, by examples and with generated bytes around a `room` line. |
| Every thin piece is listed | A piece is found to have a thin neck exactly when two of its inside corners point at each other, and are closer than both `sliver` and its thinnest width square across. | Measuring square across, and finding the pieces that are too thin that way. That the line between those corners stays in the piece, and that no other neck is shorter. |
| Every widened gap is reported | Nothing. | All of it, and that no other gap is, by holding a tape to each millimeter of wall. |
| Alignments are kept | The position is within each alignment's tolerance. A clash is only reported if no position keeps them all, and it names the first that can't be kept with those above it. "How far off" is the distance to the nearest tile or joint that the alignment goes by. | Which middle `either` names, and the counts of thin pieces and boxes in the section's last line. |
| Without alignments, only `rows` limits the position | That part follows from rule 3. | That there's no Alignment section. |
| `oversize` doesn't change the trimmed pieces | Nothing, though the other rules' proofs hold with any `oversize`. | That the position and the trimmed pieces are the same as without it. |
| `oversize 0` changes nothing | Each piece is marked at exactly its own size. | The whole report, for some plans. |
| Only a covered sliver is out of sight | For the list, nothing. In rule 3's penalty, an edge counts as hidden exactly when the cover that was found there reaches the far side of its piece. | Finding that cover. The list, by looking at each point of every printed piece's thin part. |
| A piece that's short of `oversize` says so | A piece that's marked as rule 4 says is found short in a direction exactly when it gets less than was asked for, and the amount that it does get is right. | That its row has those notes. |
| A piece with a closed hole says so | A piece is found to have one exactly when some of its notches reach no side of it, and touch none of the rest. | That its row has that note. |
| A door into just one place is named | Nothing. | All of it, by stepping out of each millimeter of every door. |

Most of the tests use small generated houses, which a model checks a millimeter at a time. They have
L-shaped rooms, rooms that touch, up to three doors, a cabinet, a hidden place, and tiles that may
be too large to lay whole. Some tests also use a room that's crowded with up to five cabinets, and
some add up to four more hidden places, or up to four alignments, which a model judges a tile at a
time at every position. One test marks, cuts, turns, trims, notches and lays each printed row, and
then finishes the floor with the whole tiles. Others measure the lines from the walls that the
report names, read each house back from a plan, compare the drawing with the cut list, and check
that a house is tiled equally well whichever way round it's drawn. The messages for a plan's
mistakes are tested by examples.

Offcuts are paired largest piece first, which doesn't always use the fewest tiles possible.

A hundred rooms with 130,000 tiles take under a second. Memory grows by about 200 bytes a tile.
Pairing takes time by the square of the number of cut pieces: 7 seconds for 38,000. The search takes
time by a tile's area with its joint: a second for a flat in thirds of 3200x1600. A plan with
alignments is also worked out without them, so it takes up to about twice as long, and 10,000
alignments add about 3 seconds with 600x300 tiles in thirds.
Scattering 5,000 hidden places over one room adds about as much.
