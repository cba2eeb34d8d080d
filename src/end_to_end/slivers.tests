// Which pieces the Slivers section lists, and under which place.
import server/scenarios
import ../main { expect_report, key }

test "slivers are listed by where they're seen, from the doorway outward" with scenarios {
  plan = """
    tile 300x300
    joint 3
    box 10
    room hall 0,0 1250x1250
    door front 270,-100 700x100
    laid 5,5
    """
  expect_report(plan, """
    Layout
      300x300 tiles, laid straight, in rows that run east-west.
      Joints 3 mm, wall gaps 5 mm, blade 2 mm.
      Floor 1,632,500 mm2 = tile 1,574,041 + joints 32,559 + gaps 25,900.
      Door front opens only into room hall.

    Alignment
      A tile's south-west corner is at 5,5.
      Thin pieces: 13, or 0 without alignment. Boxes: 3, or 3 without.

    Starting lines
      Line A runs east-west for 1250 mm, at y = 611.
        Its west end is 611 mm north of the south wall of room hall.
        Its east end is 611 mm north of the south wall of room hall.
      Line B runs north-south for 1350 mm, at x = 611.
        Its south end is 341 mm east of the west side of door front.
        Its north end is 611 mm east of the west wall of room hall.
      Lay a whole tile north of line A and east of line B, with its edges on both.

    To buy
      3 boxes of 10, for 22 tiles and 3 spares (10%).
      16 laid whole, and 6 cut into 13 pieces.

    Slivers
    > Under 100 mm, in a doorway: no. 9, 10, 11, 12.
    > Under 100 mm, beside a doorway: no. 1.
    > Under 100 mm, facing a doorway: no. 5, 6, 7, 8.
    > Under 100 mm, along a wall: no. 2, 3, 4, 13.

    Cut list
      {key}
      No.  Room        Lay at     Size    Factory  Tile  From          Mark at  Turn  Notes
        1  hall        1217,5     28x300  N-SW     1     new tile      0,0            sliver of 28 mm
        2  hall        1217,308   28x300  N-SW     1     offcut of 1   272,0    half  sliver of 28 mm
        3  hall        1217,611   28x300  N-SW     2     new tile      0,0            sliver of 28 mm
        4  hall        1217,914   28x300  N-SW     2     offcut of 3   272,0    half  sliver of 28 mm
        5  hall        5,1217     300x28  -ESW     3     new tile      0,0            sliver of 28 mm
        6  hall        308,1217   300x28  -ESW     3     offcut of 5   0,272    half  sliver of 28 mm
        7  hall        611,1217   300x28  -ESW     4     new tile      0,0            sliver of 28 mm
        8  hall        914,1217   300x28  -ESW     4     offcut of 7   0,272    half  sliver of 28 mm
        9  door front  308,-95    300x97  NE-W     5     new tile      0,203          sliver of 97 mm
       10  door front  611,-95    300x97  NE-W     5     offcut of 9   0,0      half  sliver of 97 mm
       11  door front  914,-95    51x97   N--W     6     new tile      0,203          sliver of 51 mm
       12  door front  275,-95    30x97   NE--     6     offcut of 11  0,0      half  sliver of 30 mm
       13  hall        1217,1217  28x28   --SW     6     offcut of 11  272,272  half  sliver of 28 mm

    """)
}

test "a sliver that shows beyond a skirting is along a wall" with scenarios {
  plan = """
    tile 600x300
    joint 3
    box 8
    rows east-west
    room a 0,0 1900x1222
    full east room a
    hidden skirting 0,0 15x1222
    """
  expect_report(plan, """
    Layout
      600x300 tiles, laid straight, in rows that run east-west.
      Joints 3 mm, wall gaps 5 mm, blade 2 mm.
      Floor 2,321,800 mm2 = tile 2,257,200 + joints 33,480 + gaps 31,120.
      Tiles stop up to 8 mm from the north wall of room a.

    Alignment
      Tiles start full at the east side of room a.
      Thin pieces: 4, or 0 without alignment. Boxes: 2, or 3 without.

    Starting lines
      Line A runs east-west for 1900 mm, at y = 611.
        Its west end is 611 mm north of the south wall of room a.
        Its east end is 611 mm north of the south wall of room a.
      Line B runs north-south for 1222 mm, at x = 692.
        Its south end is 692 mm east of the west wall of room a.
        Its north end is 692 mm east of the west wall of room a.
      Lay a whole tile north of line A and east of line B, with its edges on both.

    To buy
      2 boxes of 8, for 14 tiles and 2 spares (10%).
      12 laid whole, and 2 cut into 4 pieces.

    Slivers
    > Under 100 mm, along a wall: no. 1, 2, 3, 4.

    Cut list
      {key}
      No.  Room  Lay at  Size    Factory  Tile  From         Mark at  Turn  Notes
        1  a     5,5     81x300  NES-     1     new tile     519,0          sliver of 81 mm
        2  a     5,308   81x300  NES-     1     offcut of 1  0,0      half  sliver of 81 mm
        3  a     5,611   81x300  NES-     2     new tile     519,0          sliver of 81 mm
        4  a     5,914   81x300  NES-     2     offcut of 3  0,0      half  sliver of 81 mm

    """)
}

test "hidden places hide a sliver together, and only if they reach its far side" with scenarios {
  plan = """
    tile 600x300
    joint 3
    box 8
    rows east-west
    room a 0,0 1900x1222
    full east room a
    full south room a
    hidden skirting 0,0 15x1222
    hidden shelf 15,0 71x608
    hidden bench 15,608 70x614
    """
  expect_report(plan, """
    Layout
      600x300 tiles, laid straight, in rows that run east-west.
      Joints 3 mm, wall gaps 5 mm, blade 2 mm.
      Floor 2,321,800 mm2 = tile 2,257,200 + joints 33,480 + gaps 31,120.
      Tiles stop up to 8 mm from the north wall of room a.

    Alignment
      Tiles start full at the east side of room a.
      Tiles start full at the south side of room a.
      Thin pieces: 4, or 0 without alignment. Boxes: 2, or 3 without.

    Starting lines
      Line A runs east-west for 1900 mm, at y = 611.
        Its west end is 611 mm north of the south wall of room a.
        Its east end is 611 mm north of the south wall of room a.
      Line B runs north-south for 1222 mm, at x = 692.
        Its south end is 692 mm east of the west wall of room a.
        Its north end is 692 mm east of the west wall of room a.
      Lay a whole tile north of line A and east of line B, with its edges on both.

    To buy
      2 boxes of 8, for 14 tiles and 2 spares (10%).
      12 laid whole, and 2 cut into 4 pieces.

    Slivers
    > Under 100 mm, along a wall: no. 3, 4.
    > Under 100 mm, out of sight: no. 1, 2.

    Cut list
      {key}
      No.  Room  Lay at  Size    Factory  Tile  From         Mark at  Turn  Notes
        1  a     5,5     81x300  NES-     1     new tile     519,0          sliver of 81 mm
        2  a     5,308   81x300  NES-     1     offcut of 1  0,0      half  sliver of 81 mm
        3  a     5,611   81x300  NES-     2     new tile     519,0          sliver of 81 mm
        4  a     5,914   81x300  NES-     2     offcut of 3  0,0      half  sliver of 81 mm

    """)
}

test "a skirting doesn't draw slivers away from a cabinet" with scenarios {
  plan = """
    tile 300x300
    joint 3
    box 8
    sliver 150
    rows east-west
    room a 0,0 1320x900
    cabinet unit 900,0 420x430
    hidden skirting 0,0 15x900
    """
  expect_report(plan, """
    Layout
      300x300 tiles, laid straight, in rows that run east-west.
      Joints 3 mm, wall gaps 5 mm, blade 2 mm.
      Floor 1,007,400 mm2 = tile 966,730 + joints 18,570 + gaps 22,100.
      Tiles stop up to 8 mm from the south wall of room a.

    Starting lines
      Line A runs east-west for 900 mm, at y = 311.
        Its west end is 311 mm north of the south wall of room a.
        Its east end is 311 mm north of the south wall of room a.
      Line B runs north-south for 900 mm, at x = 461.
        Its south end is 439 mm west of cabinet unit.
        Its north end is 461 mm east of the west wall of room a.
      Lay a whole tile north of line A and east of line B, with its edges on both.

    To buy
      2 boxes of 8, for 13 tiles and 2 spares (10%).
      4 laid whole, and 9 cut into 10 pieces.

    Slivers
    > Under 150 mm, along a cabinet: no. 2, 4.

    Cut list
      {key}
      No.  Room  Lay at    Size     Factory  Tile  From         Mark at  Turn  Notes
        1  a     5,8       150x300  NES-     1     new tile     150,0
        2  a     764,8     131x300  N-SW     1     offcut of 1  0,0            sliver of 131 mm
        3  a     5,311     150x300  NES-     2     new tile     150,0
        4  a     764,311   300x300  NESW     3     new tile     0,0            notch 169x124 at 131,0; sliver of 131 mm
        5  a     1067,435  248x176  N--W     4     new tile     0,124
        6  a     5,614     150x281  -ES-     5     new tile     150,0
        7  a     158,614   300x281  -ESW     6     new tile     0,0
        8  a     461,614   300x281  -ESW     7     new tile     0,0
        9  a     764,614   300x281  -ESW     8     new tile     0,0
       10  a     1067,614  248x281  --SW     9     new tile     0,0

    """)
}

test "a piece with a thin neck isn't called sound" with scenarios {
  plan = """
    tile 600x600
    joint 3
    box 4
    room a 0,0 1213x1213
    cabinet p 0,910 890x303
    cabinet q 910,0 303x890
    """
  expect_report(plan, """
    Layout
      600x600 tiles, laid straight, in rows that run east-west.
      Joints 3 mm, wall gaps 5 mm, blade 2 mm.
      Floor 932,029 mm2 = tile 902,478 + joints 5,391 + gaps 24,160.

    Starting lines
      Line A runs east-west for 910 mm, at y = 5.
        Its west end is 5 mm north of the south wall of room a.
        Its east end is 5 mm north of the south wall of room a.
      Line B runs north-south for 910 mm, at x = 5.
        Its south end is 5 mm east of the west wall of room a.
        Its north end is 5 mm east of the west wall of room a.
      Lay a whole tile north of line A and east of line B, with its edges on both.

    To buy
      2 boxes of 4, for 4 tiles and 1 spare (10%).
      1 laid whole, and 3 cut into 3 pieces.

    Slivers
    > Under 200 mm, at a neck: no. 3.

    Cut list
      {key}
      No.  Room  Lay at   Size     Factory  Tile  From      Mark at  Turn  Notes
        1  a     608,5    297x600  N-SW     1     new tile  0,0
        2  a     5,608    600x297  -ESW     2     new tile  0,0
    >   3  a     608,608  600x600  NESW     3     new tile  0,0            notch 303x287 at 297,0; notch 287x303 at 0,297; neck of 14 mm

    """)
}

test "a neck that's no sliver can still be the thinnest place" with scenarios {
  plan = """
    tile 600x600
    joint 3
    box 4
    sliver 100
    room a 0,0 1213x1213
    cabinet p 0,1000 850x213
    cabinet q 1000,0 213x850
    """
  expect_report(plan, """
    Layout
      600x600 tiles, laid straight, in rows that run east-west.
      Joints 3 mm, wall gaps 5 mm, blade 2 mm.
      Floor 1,109,269 mm2 = tile 1,079,178 + joints 5,931 + gaps 24,160.

    Starting lines
      Line A runs east-west for 1000 mm, at y = 5.
        Its west end is 5 mm north of the south wall of room a.
        Its east end is 5 mm north of the south wall of room a.
      Line B runs north-south for 1000 mm, at x = 5.
        Its south end is 5 mm east of the west wall of room a.
        Its north end is 5 mm east of the west wall of room a.
      Lay a whole tile north of line A and east of line B, with its edges on both.

    To buy
      2 boxes of 4, for 4 tiles and 1 spare (10%).
      1 laid whole, and 3 cut into 3 pieces.

    Slivers
    > None under 100 mm. The thinnest piece is 197 mm.

    Cut list
      {key}
      No.  Room  Lay at   Size     Factory  Tile  From      Mark at  Turn  Notes
        1  a     608,5    387x600  N-SW     1     new tile  0,0
        2  a     5,608    600x387  -ESW     2     new tile  0,0
        3  a     608,608  600x600  NESW     3     new tile  0,0            notch 213x247 at 387,0; notch 247x213 at 0,387

    """)
}

test "a neck may be square, and a gap of 0 may be widened" with scenarios {
  plan = """
    tile 600x600
    joint 3
    box 4
    gap 0
    room a 0,0 900,0 900,850 1203,850 1203,1203 0,1203
    cabinet p 0,900 900x303
    """
  expect_report(plan, """
    Layout
      600x600 tiles, laid straight, in rows that run east-west.
      Joints 3 mm, wall gaps 0 mm, blade 2 mm.
      Floor 916,959 mm2 = tile 910,509 + joints 6,450 + gaps 0.
    > Tiles stop up to 3 mm from the east wall of room a.

    Starting lines
      Line A runs east-west for 900 mm, at y = 0.
        Its west end is 0 mm north of the south wall of room a.
        Its east end is 0 mm north of the south wall of room a.
      Line B runs north-south for 900 mm, at x = 0.
        Its south end is 0 mm east of the west wall of room a.
        Its north end is 0 mm east of the west wall of room a.
      No whole tile fits. Lay piece 1 with its south side on line A, and its west side on line B.

    To buy
      2 boxes of 4, for 4 tiles and 1 spare (10%).
      0 laid whole, and 4 cut into 4 pieces.

    Slivers
    > Under 200 mm, at a neck: no. 4.

    Cut list
      {key}
      No.  Room  Lay at   Size     Factory  Tile  From      Mark at  Turn  Notes
        1  a     0,0      597x600  NES-     1     new tile  3,0
        2  a     600,0    300x600  N-SW     2     new tile  0,0
        3  a     0,603    597x297  -ES-     3     new tile  3,0
    >   4  a     600,603  600x600  NESW     4     new tile  0,0            notch 300x247 at 300,0; notch 300x303 at 0,297; neck of 50 mm

    """)
}

test "a sliver with a neck is listed for both, and a gap widened by 1 mm is reported"
    with scenarios {
  plan = """
    tile 600x600
    joint 3
    box 4
    sliver 400
    room a 0,0 1213x1213
    cabinet p 0,910 890x303
    cabinet q 910,0 303x890
    """
  expect_report(plan, """
    Layout
      600x600 tiles, laid straight, in rows that run east-west.
      Joints 3 mm, wall gaps 5 mm, blade 2 mm.
      Floor 932,029 mm2 = tile 901,853 + joints 6,016 + gaps 24,160.
    > Tiles stop up to 6 mm from the north wall of room a.
    > Tiles stop up to 6 mm from the east wall of room a.

    Starting lines
      Line A runs east-west for 910 mm, at y = 5.
        Its west end is 5 mm north of the south wall of room a.
        Its east end is 5 mm north of the south wall of room a.
      Line B runs north-south for 910 mm, at x = 5.
        Its south end is 5 mm east of the west wall of room a.
        Its north end is 5 mm east of the west wall of room a.
      No whole tile fits. Lay piece 1 with its south side on line A, and its west side on line B.

    To buy
      2 boxes of 4, for 4 tiles and 1 spare (10%).
      0 laid whole, and 4 cut into 4 pieces.

    Slivers
    > Under 400 mm, along a cabinet: no. 2, 3, 4.
    > Under 400 mm, at a neck: no. 4.

    Cut list
      {key}
      No.  Room  Lay at   Size     Factory  Tile  From      Mark at  Turn  Notes
        1  a     5,5      599x599  NE--     1     new tile  1,1
        2  a     607,5    298x599  N--W     2     new tile  0,1            sliver of 298 mm
        3  a     5,607    599x298  -ES-     3     new tile  1,0            sliver of 298 mm
    >   4  a     607,607  600x600  NESW     4     new tile  0,0            notch 302x288 at 298,0; notch 288x302 at 0,298; sliver of 298 mm; neck of 14 mm

    """)
}

test "a sliver can be out of sight while its piece's neck shows" with scenarios {
  plan = """
    tile 600x600
    joint 3
    box 4
    sliver 300
    room a 0,0 1213x1213
    cabinet p 0,910 890x303
    cabinet q 910,0 303x890
    full west room a
    full south room a
    hidden h 608,608 297x287
    hidden i 608,895 287x10
    """
  expect_report(plan, """
    Layout
      600x600 tiles, laid straight, in rows that run east-west.
      Joints 3 mm, wall gaps 5 mm, blade 2 mm.
      Floor 932,029 mm2 = tile 902,478 + joints 5,391 + gaps 24,160.

    Alignment
      Tiles start full at the west side of room a.
      Tiles start full at the south side of room a.
      Thin pieces: 3, or 1 without alignment. Boxes: 2, or 2 without.

    Starting lines
      Line A runs east-west for 910 mm, at y = 5.
        Its west end is 5 mm north of the south wall of room a.
        Its east end is 5 mm north of the south wall of room a.
      Line B runs north-south for 910 mm, at x = 5.
        Its south end is 5 mm east of the west wall of room a.
        Its north end is 5 mm east of the west wall of room a.
      Lay a whole tile north of line A and east of line B, with its edges on both.

    To buy
      2 boxes of 4, for 4 tiles and 1 spare (10%).
      1 laid whole, and 3 cut into 3 pieces.

    Slivers
      Under 300 mm, along a cabinet: no. 1, 2.
    > Under 300 mm, out of sight: no. 3.
    > Under 300 mm, at a neck: no. 3.

    Cut list
      {key}
      No.  Room  Lay at   Size     Factory  Tile  From      Mark at  Turn  Notes
        1  a     608,5    297x600  N-SW     1     new tile  0,0            sliver of 297 mm
        2  a     5,608    600x297  -ESW     2     new tile  0,0            sliver of 297 mm
    >   3  a     608,608  600x600  NESW     3     new tile  0,0            notch 303x287 at 297,0; notch 287x303 at 0,297; sliver of 297 mm; neck of 14 mm

    """)
}
