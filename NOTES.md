# Notes

## Open questions for the owner
- **Is a sliver out of sight if its piece also has a thin neck that shows?** I took its thin part to
  be wherever it's under `sliver` square across, so it is. The neck is still listed on its own line,
  hidden or not.

## Rules that must always hold
1. Every millimeter of floor is exactly one of tile, joint or wall gap. No tile overlaps another,
   and none is in a wall, under a cabinet or in the gap.
2. The pattern runs unbroken through every doorway: all the rooms share one set of joints.
3. No other position that keeps my alignments has a smaller penalty for slivers than the one I'm
   given.
4. Every piece can really be cut: it fits in its tile, at least a blade's width from the others.
5. A cut edge never meets a joint. Each piece has the factory edges that its spot needs.
6. I don't run out of tiles, and I'm not told to buy a box more than the whole tiles, the cut list
   and my spares need. A piece is cut from an offcut, and not a new tile, when a larger piece's
   unused offcut suits it.
7. If I snap the two lines where the report says, the cut list fits the floor.
8. The drawing never replaces a file that has a `room` line, whatever else is wrong with it.
9. Every piece that's thinner than `sliver`, square across or at a neck, is listed.
10. Wherever a joint widens the gap, the report says so.
11. The position keeps every alignment, and I'm refused for a clash only when no position does. The
    line that's named is the first that can't be kept together with those above it.
12. A plan without alignments gets no Alignment section, and only `rows` limits its position.
13. Once they're trimmed, the pieces are those that I'd get without `oversize`, in the same spots.
14. A plan with `oversize 0` gets the same report as one with no `oversize`: nothing is marked larger
    than it's laid, and Layout doesn't mention it.
15. A sliver is called out of sight exactly when none of its thin part shows.
16. Every piece that gets less than `oversize` says so, and no other does.
17. Every piece that has a closed hole says so, and no other does.
18. Every door that opens into just one place is named, and no other is.

## Other rules that a user would notice
- Rows run east-west or north-south, never diagonally.
- Cabinets get a wall gap, and no tile goes under them.
- Pairing needn't find the fewest tiles. In rule 6, pieces are compared by their outer rectangles once
  they're trimmed, but an offcut only suits a piece if it holds the size to mark.
- Rooms and doorways may not overlap, and all must be connected. A cabinet must be wholly inside
  them, and a hidden place partly. A door with only one room is a threshold, with a gap at its end.
- A door opens into a room or a door that it touches, even if a cabinet stands in the way.
- Coordinates and sizes go up to 1,000,000 mm, a tile's side, joint, gap and blade to 10,000 mm, and
  spares to 100%. `sliver` is at most the tile's shorter side.
- A floor so small that its best position leaves it all gap and joint is refused. With alignments,
  that's the best position that keeps them. If it would only be refused without them, both "without"
  numbers are 0.
- Half a millimeter doesn't break a tie for `either`.
- The point of a `laid` is a coordinate, with the same limit. The report repeats it as plain
  numbers, and writes the counts of thin pieces and boxes with commas, like its other counts.
- A mistake in a place or a setting is reported before one in an alignment's words, and a clash only
  if the floor has no mistake.
- A gap is widened where a tape, held square to a wall, a doorway's side or a cabinet, crosses the
  gap and some or all of one joint's width, and meets a tile or a piece. A joint that runs into the
  wall doesn't count, and nor does a tape that runs along another wall's gap. So a reading is at
  most `gap` + `joint`, and a recess that's too narrow for any tile or joint isn't reported.
- Each side of a room or a doorway gets one line for that, and a cabinet one in all, with the longest
  reading. They come in the plan's order, and then north, east, south, west. A face that overlapping
  cabinets share is the first one's.
- A name can't have control characters, or the two others that XML forbids.
- Staggered rows step east as they go north, or north as they go east, unless the mirror image is
  better. Each shift is rounded to a millimeter, and the pattern repeats every two or three rows.
- Where an edge is in several kinds of place, hidden comes first, then in or beside a doorway, then
  a cabinet, and then facing a doorway.
- If an edge lies in a joint, that joint has to be covered too, for the edge to count as hidden.
- A side of a piece that lies on a joint line needs a factory edge, even if a wall is just beyond.
- A notched piece takes its whole outer rectangle from a tile, and the notch isn't reused. A tile
  that a wall splits in two makes two pieces. Pieces are never flipped over.
- A neck is rounded down to a millimeter, and counts toward "The thinnest piece is". A `sliver of`
  note gives the width square across. Notches that meet at a point leave no tile there, so no neck.
- The cut list gives a piece's size as it's laid. If a quarter turn or `oversize` makes that differ
  from the size to mark on the tile, the first note gives that one too.
- `oversize`, from 0 to 100 mm, is added on each side of a piece that needs no factory edge, and not
  in notches. A piece only gets less if no turn that the grain allows fits it all on a new tile, and
  never so that it fits an offcut. It then stops at the tile's own length or width, as it's laid.
- The boxes "without" alignments are for the same `oversize`.
- The starting lines cross at the whole tile where they're longest together. Each end is measured
  from the nearest wall or cabinet itself, and not from the gap.
- If no whole tile fits, the lines cross at the west end of the largest piece's south side. The
  report gives that piece's number, and how far it reaches west of line B.
- Spares are rounded up to a whole tile, and the number of tiles doesn't affect the position.
- `--svg` spares a file of settings alone, if it has `tile`, `joint` and `box` and no mistake.
- `--svg` won't replace a file that it can't read. It finds a `room` line as the plan's reader does:
  in lower case, after a line feed or at the start, and without a comment or a byte-order mark.
