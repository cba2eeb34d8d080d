# Notes

## Rules that must always hold
1. Every millimeter of floor is exactly one of tile, joint or wall gap. No tile overlaps another,
   and none is in a wall, under a cabinet or in the gap.
2. The pattern runs unbroken through every doorway: all the rooms share one set of joints.
3. No other position that keeps my alignments has a smaller penalty for slivers than the one I'm
   given.
4. Every piece can really be cut: it fits in its tile, at least a blade's width from the others.
5. A cut edge never meets a joint. Each piece has the factory edges that its spot needs, which is
   one on each side that lies on a joint line, even if a wall is just beyond.
6. I don't run out of tiles, and I'm not told to buy a box more than the whole tiles, the cut list
   and my spares need. A piece is cut from an offcut, and not a new tile, when a larger piece's
   unused offcut suits it. Pieces are compared by their outer rectangles once they're trimmed, but
   an offcut only suits a piece if it holds the size to mark.
7. If I snap the two lines where the report says, the cut list fits the floor.
8. `--svg` never replaces a file that has a `room` line, whatever else is wrong with it, nor one
   that has `tile`, `joint` and `box` and no mistake, nor one that it can't read. It finds a `room`
   line as the plan's reader does: in lower case, after a line feed or at the start, and without a
   comment or a byte-order mark.
9. Every piece that's thinner than `sliver`, square across or at a neck, is listed.
10. Wherever a joint widens the gap, the report says so.
11. The position keeps every alignment, and I'm refused for a clash only when no position does. The
    line that's named is the first that can't be kept together with those above it.
12. Once they're trimmed, the pieces are those that I'd get without `oversize`, in the same spots.
13. A sliver is called out of sight exactly when none of its thin part shows. That part is measured
    square across, so a sliver can be out of sight while its piece's neck shows. The neck is listed
    on its own line, hidden or not.
14. Every piece that gets less than `oversize` says so, and no other does.
15. Every piece that has a closed hole says so, and no other does.
16. Every door that opens into just one place is named, and no other is.

## Other rules that a user would notice

### The plan
- Rooms and doorways may not overlap, and all must be connected. A cabinet must be wholly inside
  them, and a hidden place partly.
- A door opens into a room or a door that it adjoins, even if a cabinet stands in the way. A door
  with only one room is a threshold, with a gap at its end.
- Coordinates and sizes go up to 1,000,000 mm, and so does the point of a `laid`. A joint, gap and
  blade go up to 10,000 mm, and spares to 100%. `sliver` is at most the tile's shorter side.
- A name can't have control characters, or the two others that XML forbids.
- A floor so small that its best position leaves it all gap and joint is refused. With alignments,
  that's the best position that keeps them. If it would only be refused without them, both "without"
  numbers are 0.
- A mistake in a place or a setting is reported before one in an alignment's words, and a clash only
  if the floor has no mistake.

### The position
- Staggered rows step east as they go north, or north as they go east, unless the mirror image is
  better. Each shift is rounded to a millimeter, and the pattern repeats every two or three rows.
- Where an edge is in several kinds of place, hidden comes first, then in or beside a doorway, then
  a cabinet, and then facing a doorway. If it lies in a joint, that joint has to be covered too, for
  the edge to count as hidden.
- The number of tiles doesn't affect the position.

### The report
- A gap is widened where a tape, held square to a wall, a doorway's side or a cabinet, crosses the
  gap and some or all of one joint's width, and meets a tile or a piece. A joint that runs into the
  wall doesn't count, and nor does a tape that runs along another wall's gap. So a reading is at
  most `gap` + `joint`, and a recess that's too narrow for any tile or joint isn't reported.
- Each side of a room or a doorway gets one line for that, and a cabinet one in all, with the longest
  reading. They come in the plan's order, and then north, east, south, west. A face that overlapping
  cabinets share is the first one's.
- Half a millimeter doesn't break a tie for `either`.
- The point of a `laid` is repeated as plain numbers. The counts of thin pieces and boxes have
  commas, like the report's other counts.
- The starting lines cross at the whole tile where they're longest together. Each end is measured
  from whichever wall or cabinet is nearest.
- If no whole tile fits, the lines cross at the west end of the largest piece's south side.
- Spares are rounded up to a whole tile.

### The pieces
- A notched piece takes its whole outer rectangle from a tile, and the notch isn't reused. A tile
  that a wall splits in two makes two pieces. Pieces are never flipped over.
- A neck is rounded down to a millimeter, and counts toward "The thinnest piece is". Notches that
  touch at a point leave no tile there, so no neck.
- A piece only gets less than `oversize` if no turn that the grain allows fits it all on a new tile,
  and never so that it fits an offcut. It then stops at the tile's length or width, as it's laid.
- The boxes "without" alignments are for the same `oversize`.
