# Reviews

## 2027-01-08, at 9938009: no bug found

### What was tried
- 12,000 small generated houses, with `oversize`, every grain and pattern, and some alignments. A
  separate checker rebuilt each floor from the printed report, a millimeter at a time. It checked the
  sizes to mark, blade room, factory edges, turns, notches, slivers, starting lines, areas, boxes and
  "without" numbers, and that the trimmed pieces are the same as with `oversize 0`.
- 8,500 small rooms with cabinets and hidden places, but no doors, against README.md's penalty at
  every position. They agree, if a strip just 1 mm wide between a wall and a cabinet counts as "at a
  cabinet" on both its sides.
- Values of `oversize` in and out of range, the largest box, blade and coordinates, a byte-order mark,
  CR LF, markup and Chinese in a name, and the report piped back in.
- `--svg` onto a plan, by its name, through both kinds of link and as standard input. Also onto an
  earlier drawing and a folder, and the report to a full disk and a closed pipe.
- Large jobs. 400 rooms, a hall with 454,000 tiles, a 10 mm mosaic and 100 rooms of 3200x1600 slabs
  each take 2 seconds or less. A round room drawn in steps of 5 to 20 mm takes 5 to 12 seconds. The
  largest tile allowed, 10 m square, takes 104 seconds in thirds on a busy machine, but isn't real.

### For the owner to decide
Each of these follows README.md or NOTES.md, but could hurt a user. The plans also have
`tile 600x300`, `joint 3`, `box 8` and `rows east-west`.

1. **A piece can get less than `oversize`, with no warning.** With `room a 0,0 1211x613` and
   `oversize 10`, every piece is 599x300 and says `mark 600x300`. That leaves 1 mm to trim, while
   Layout says "oversize 10 mm". This is the open question in NOTES.md, and it isn't rare: 92 of 300
   ordinary two-room plans had such a piece, and they were 4% of all the pieces. Should the row say so?
2. **A sliver is called "out of sight" when only its edge is hidden.** With `room a 0,0 1900x1222`,
   `full east room a` and `hidden skirting 0,0 15x1222`, four pieces of 81 mm are listed as out of
   sight, though 71 mm of each shows. The search also charges a hidden edge a tenth of a wall's
   penalty. Should the whole thin part have to be hidden?
3. **`--svg` replaces measurements that it doesn't recognize.** A plan that was saved as UTF-16, or
   that says `Room` with a capital, is replaced by the drawing without a word. Should it only replace
   a file that's empty or is already a drawing?
