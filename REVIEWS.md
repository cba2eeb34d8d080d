# Reviews

## 2027-01-08, at 9938009: no bug found

### What was tried
- 12,000 small generated houses, with `oversize`, every grain and pattern, and some alignments. A
  separate checker rebuilt each floor from the printed report, a millimeter at a time. It checked the
  sizes to mark, blade room, factory edges, turns, notches, slivers, starting lines, areas, boxes and
  "without" numbers, and that the trimmed pieces are the same as with `oversize 0`.
- 8,500 small rooms with cabinets and hidden places, but no doors, against README.md's penalty at
  every position. They agree, if a strip just 1 mm wide between a wall and a cabinet counts as "at a
  cabinet" on both its sides.
- Values of `oversize` in and out of range, the largest box, blade and coordinates, a byte-order mark,
  CR LF, markup and Chinese in a name, and the report piped back in.
- `--svg` onto a plan, by its name, through both kinds of link and as standard input. Also onto an
  earlier drawing and a folder, and the report to a full disk and a closed pipe.
- Large jobs. 400 rooms, a hall with 454,000 tiles, a 10 mm mosaic and 100 rooms of 3200x1600 slabs
  each take 2 seconds or less. A round room drawn in steps of 5 to 20 mm takes 5 to 12 seconds. The
  largest tile allowed, 10 m square, takes 104 seconds in thirds on a busy machine, but isn't real.

### For the owner to decide
Each of these follows README.md or NOTES.md, but could hurt a user. The plans also have
`tile 600x300`, `joint 3`, `box 8` and `rows east-west`.

1. **A piece can get less than `oversize`, with no warning.** With `room a 0,0 1211x613` and
   `oversize 10`, every piece is 599x300 and says `mark 600x300`. That leaves 1 mm to trim, while
   Layout says "oversize 10 mm". This is the open question in NOTES.md, and it isn't rare: 92 of 300
   ordinary two-room plans had such a piece, and they were 4% of all the pieces. Should the row say so?
2. **A sliver is called "out of sight" when only its edge is hidden.** With `room a 0,0 1900x1222`,
   `full east room a` and `hidden skirting 0,0 15x1222`, four pieces of 81 mm are listed as out of
   sight, though 71 mm of each shows. The search also charges a hidden edge a tenth of a wall's
   penalty. Should the whole thin part have to be hidden?
3. **`--svg` replaces measurements that it doesn't recognize.** A plan that was saved as UTF-16, or
   that says `Room` with a capital, is replaced by the drawing without a word. Should it only replace
   a file that's empty or is already a drawing?

## 2027-01-08, at 5175c32: no bug found

### What was tried
This review looked where the one above didn't.
- 5,500 small generated houses with doors, thresholds, up to five cabinets and a hidden place, of
  which 2,700 had alignments. A separate checker, written from README.md and NOTES.md, agreed on:
  - the lowest penalty of all the positions that keep the alignments, with all six weights;
  - how far off each alignment is, which middle `either` names, and the count of thin pieces;
  - each "Tiles stop" line, each sliver's kind of place, and each neck;
  - that cuts which go right across can part a tile's pieces, and that no new tile is opened where
    the offcut of a larger piece that's alone on its tile would suit;
  - the drawing's shapes, colors and numbers, read as XML. The picture wasn't looked at.
- 1,800 more houses with alignments that clash. Each named the right line.
- Plans from a pipe and under a name that isn't UTF-8. `--svg` to standard output, a named pipe, a
  dangling link and a private file, and cut short by a size limit, which left the old file whole.
- Persian and emoji names, no-break spaces, lone CRs, odd numbers, and outlines that double back.
- Large jobs with many cabinets. A shop with 500 takes 2 seconds, a hall with 900 columns 4, a hotel
  with 400 similar rooms and 1,200 cabinets 9, and 100 round columns in steps of 20 mm take 24.
  Time climbs steeply if the rooms along one corridor all differ, and each has three cabinets at
  random: 2 seconds for 100 rooms, 19 for 200 and 240 for 400. That last corridor is 840 m long, so
  it isn't counted as a bug.

### For the owner to decide
Both follow README.md and NOTES.md, but could hurt a user. The plans also have `joint 3` and `box 8`.

1. **A piece can have a closed hole, so it can't be laid around a post.** With `tile 600x600`,
   `room a 0,0 3000x3000` and `cabinet post 1450,1450 100x100`, piece 9 is a 600x600 tile with
   `notch 110x110 at 245,245`. That suits a floor drain, but around a post the tiler has to split
   it, and nothing says so. It happened in 49 of 200 rooms with one such post. Should the row say
   that it's a hole, or should the search avoid it?
2. **A door that stops short of its second room isn't noticed, if another door joins them.** Take
   `tile 600x300`, `room a 0,0 3000x3000`, `room b 3110,0 3000x3000`, `door one 3000,200 110x800`
   and, mistyped, `door two 3000,1800 100x800`. Door two becomes a threshold that ends at a wall
   10 mm thick, so the pieces there are cut wrongly. Without door one, the same slip is refused.
   Should the report name each door that it took as a threshold?
