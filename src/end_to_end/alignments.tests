// Plans with `center`, `full` and `laid` lines.
import server/scenarios
import ../main { expect_mistake, expect_report, key }

test "a joint is centered on a door, with full tiles at its threshold" with scenarios {
  plan = """
    tile 600x300
    joint 4
    box 8
    pattern half
    room hall 0,0 1300x1500
    door front 150,-150 900x150
    center joint x door front
    full south door front
    """
  expect_report(plan, """
    Layout
      600x300 tiles, staggered by half, in rows that run east-west.
      Joints 4 mm, wall gaps 5 mm, blade 2 mm.
      Floor 2,085,000 mm2 = tile 2,017,440 + joints 38,160 + gaps 29,400.
      Door front opens only into room hall.

    Alignment
    > A joint is centered in x on door front.
    > Tiles start full at the south side of door front.
      Thin pieces: 3, or 0 without alignment. Boxes: 2, or 2 without.

    Starting lines
      Line A runs east-west for 1300 mm, at y = 463.
        Its west end is 463 mm north of the south wall of room hall.
        Its east end is 463 mm north of the south wall of room hall.
      Line B runs north-south for 1650 mm, at x = 602.
        Its south end is 448 mm west of the east side of door front.
        Its north end is 602 mm east of the west wall of room hall.
      Lay a whole tile north of line A and east of line B, with its edges on both.
      Going north from line A, rows start 0, 302 mm east of line B, and then repeat.

    To buy
      2 boxes of 8, for 13 tiles and 2 spares (10%).
      4 laid whole, and 9 cut into 14 pieces.

    Slivers
      Under 100 mm, beside a doorway: no. 14.
      Under 100 mm, along a wall: no. 6, 9.

    Cut list
      {key}
      No.  Room  Lay at     Size     Factory  Tile  From          Mark at  Turn  Notes
        1  hall  5,-145     593x300  NES-     1     new tile      7,0            notch 150x150 at 0,0
        2  hall  602,-145   600x300  NESW     2     new tile      0,0            notch 157x150 at 443,0
        3  hall  5,159      291x300  NES-     3     new tile      309,0
        4  hall  5,767      291x300  NES-     3     offcut of 3   0,0      half
        5  hall  904,159    391x300  N-SW     4     new tile      0,0
        6  hall  1206,463   89x300   N-SW     4     offcut of 5   511,0    half  sliver of 89 mm
        7  hall  5,463      593x300  NES-     5     new tile      7,0
        8  hall  904,767    391x300  N-SW     6     new tile      0,0
        9  hall  1206,1071  89x300   N-SW     6     offcut of 8   511,0    half  sliver of 89 mm
       10  hall  5,1071     593x300  NES-     7     new tile      7,0
       11  hall  5,1375     291x120  -ES-     8     new tile      309,0
       12  hall  300,1375   600x120  -ESW     9     new tile      0,0
       13  hall  904,1375   391x120  --SW     9     offcut of 12  209,180  half
       14  hall  1206,5     89x150   N--W     9     offcut of 13  0,150          sliver of 89 mm

    """)
}

test "`either` takes whichever middle gives the better position" with scenarios {
  plan = """
    tile 300x300
    joint 3
    box 10
    room hall 0,0 1000x1300
    door front 50,-100 760x100
    center either x room hall
    """
  expect_report(plan, """
    Layout
      300x300 tiles, laid straight, in rows that run east-west.
      Joints 3 mm, wall gaps 5 mm, blade 2 mm.
      Floor 1,376,000 mm2 = tile 1,327,818 + joints 24,282 + gaps 23,900.
      Door front opens only into room hall.
      Tiles stop up to 8 mm from the east side of door front.

    Alignment
    > A joint is centered in x on room hall.
      Thin pieces: 0, or 0 without alignment. Boxes: 3, or 2 without.

    Starting lines
      Line A runs east-west for 1000 mm, at y = 503.
        Its west end is 503 mm north of the south wall of room hall.
        Its east end is 503 mm north of the south wall of room hall.
      Line B runs north-south for 1400 mm, at x = 502.
        Its south end is 308 mm west of the east side of door front.
        Its north end is 498 mm west of the east wall of room hall.
      Lay a whole tile north of line A and east of line B, with its edges on both.

    To buy
      3 boxes of 10, for 20 tiles and 2 spares (10%).
      6 laid whole, and 14 cut into 14 pieces.

    Slivers
      None under 100 mm. The thinnest piece is 141 mm.

    Cut list
      {key}
      No.  Room  Lay at    Size     Factory  Tile  From      Mark at  Turn  Notes
        1  hall  5,-95     191x292  NE--     1     new tile  109,8          notch 50x100 at 0,0
        2  hall  199,-95   300x292  NE-W     2     new tile  0,8
        3  hall  502,-95   300x292  NE-W     3     new tile  0,8
        4  hall  805,5     190x192  N--W     4     new tile  0,108
        5  hall  5,200     191x300  NES-     5     new tile  109,0
        6  hall  805,200   190x300  N-SW     6     new tile  0,0
        7  hall  5,503     191x300  NES-     7     new tile  109,0
        8  hall  805,503   190x300  N-SW     8     new tile  0,0
        9  hall  5,806     191x300  NES-     9     new tile  109,0
       10  hall  805,806   190x300  N-SW     10    new tile  0,0
       11  hall  5,1109    191x186  -ES-     11    new tile  109,0
       12  hall  199,1109  300x186  -ESW     12    new tile  0,0
       13  hall  502,1109  300x186  -ESW     13    new tile  0,0
       14  hall  805,1109  190x186  --SW     14    new tile  0,0

    """)
}

test "a tolerance is used up where that avoids a sliver" with scenarios {
  plan = """
    tile 300x300
    joint 4
    box 10
    sliver 60
    room wc 0,0 1028x1100
    cabinet box 0,900 400x200
    center tile x room wc within 60
    full south room wc
    """
  expect_report(plan, """
    Layout
      300x300 tiles, laid straight, in rows that run east-west.
      Joints 4 mm, wall gaps 5 mm, blade 2 mm.
      Floor 1,050,800 mm2 = tile 1,006,852 + joints 22,768 + gaps 21,180.

    Alignment
    > A tile is centered in x on room wc, 60 mm off.
      Tiles start full at the south side of room wc.
      Thin pieces: 0, or 0 without alignment. Boxes: 2, or 2 without.

    Starting lines
      Line A runs east-west for 1028 mm, at y = 613.
        Its west end is 287 mm south of cabinet box.
        Its east end is 487 mm south of the north wall of room wc.
      Line B runs north-south for 1100 mm, at x = 608.
        Its south end is 420 mm west of the east wall of room wc.
        Its north end is 208 mm east of cabinet box.
      Lay a whole tile north of line A and east of line B, with its edges on both.

    To buy
      2 boxes of 10, for 13 tiles and 2 spares (10%).
      5 laid whole, and 8 cut into 10 pieces.

    Slivers
    > None under 60 mm. The thinnest piece is 111 mm.

    Cut list
      {key}
      No.  Room  Lay at   Size     Factory  Tile  From         Mark at  Turn  Notes
        1  wc    5,5      295x300  NES-     1     new tile     5,0
        2  wc    912,5    111x300  N-SW     2     new tile     0,0
        3  wc    912,309  111x300  N-SW     2     offcut of 2  189,0    half
        4  wc    5,309    295x300  NES-     3     new tile     5,0
        5  wc    5,613    295x282  -ES-     4     new tile     5,0
        6  wc    304,613  300x300  NESW     5     new tile     0,0            notch 101x18 at 0,282
        7  wc    912,613  111x300  N-SW     6     new tile     0,0
        8  wc    912,917  111x178  --SW     6     offcut of 7  189,122  half
        9  wc    405,917  199x178  -ES-     7     new tile     101,0
       10  wc    608,917  300x178  -ESW     8     new tile     0,0

    """)
}

test "tiles start full outside a cabinet, in rows that run north-south" with scenarios {
  plan = """
    full west cabinet bath
    center tile y room a
    tile 450x225
    joint 2
    box 6
    pattern third
    rows north-south
    room a 0,0 1500,0 1500,1401 300,1401 300,900 0,900
    cabinet bath 800,0 700x1401
    """
  expect_report(plan, """
    Layout
    > 450x225 tiles, staggered by a third, in rows that run north-south.
      Joints 2 mm, wall gaps 5 mm, blade 2 mm.
      Floor 970,500 mm2 = tile 936,688 + joints 11,902 + gaps 21,910.

    Alignment
    > Tiles start full at the west side of cabinet bath.
      A tile is centered in y on room a.
      Thin pieces: 5, or 0 without alignment. Boxes: 3, or 3 without.

    Starting lines
      Line A runs east-west for 800 mm, at y = 777.
        Its west end is 123 mm south of the north wall of room a.
        Its east end is 624 mm south of the north wall of room a.
      Line B runs north-south for 1401 mm, at x = 343.
        Its south end is 343 mm east of the west wall of room a.
        Its north end is 43 mm east of the west wall of room a.
      Lay a whole tile north of line A and east of line B, with its edges on both.
      Going east from line B, rows start 0, 151, 302 mm north of line A, and then repeat.

    To buy
      3 boxes of 6, for 12 tiles and 2 spares (10%).
      6 laid whole, and 6 cut into 10 pieces.

    Slivers
      Under 75 mm, along a wall: no. 4, 7, 8, 9, 10.

    Cut list
      {key}
      No.  Room  Lay at    Size     Factory  Tile  From         Mark at  Turn  Notes
        1  a     116,5     225x168  NE-W     1     new tile     0,282
        2  a     343,1229  225x167  -ESW     1     offcut of 1  0,0
        3  a     343,5     225x318  NE-W     2     new tile     0,132
        4  a     570,5     225x17   NE-W     2     offcut of 3  0,0      half  sliver of 17 mm
        5  a     5,24      109x450  NES-     3     new tile     116,0
        6  a     5,476     109x419  -ES-     3     offcut of 5  0,31     half
        7  a     5,5       109x17   NE--     3     offcut of 6  0,0      half  sliver of 17 mm
        8  a     116,627   225x450  NESW     4     new tile     0,0            notch 189x182 at 0,268; sliver of 36 mm
        9  a     305,1079  36x317   -ES-     5     new tile     189,0          sliver of 36 mm
       10  a     570,1380  225x16   -ESW     6     new tile     0,0            sliver of 16 mm

    """)
}

test "a full side goes by the row that holds the room's middle" with scenarios {
  plan = """
    tile 600x300
    joint 6
    box 8
    pattern half
    rows east-west
    room a 0,0 1400x1224
    full south room a
    full east room a
    center either y room a within 5
    """
  expect_report(plan, """
    Layout
      600x300 tiles, staggered by half, in rows that run east-west.
      Joints 6 mm, wall gaps 5 mm, blade 2 mm.
      Floor 1,713,600 mm2 = tile 1,648,088 + joints 39,372 + gaps 26,140.

    Alignment
      Tiles start full at the south side of room a.
    > Tiles start full at the east side of room a.
      A joint is centered in y on room a, 2 mm off.
      Thin pieces: 0, or 0 without alignment. Boxes: 2, or 2 without.

    Starting lines
      Line A runs east-west for 1400 mm, at y = 617.
        Its west end is 607 mm south of the north wall of room a.
        Its east end is 607 mm south of the north wall of room a.
      Line B runs north-south for 1224 mm, at x = 492.
        Its south end is 492 mm east of the west wall of room a.
        Its north end is 492 mm east of the west wall of room a.
      Lay a whole tile north of line A and east of line B, with its edges on both.
      Going north from line A, rows start 0, 303 mm east of line B, and then repeat.

    To buy
      2 boxes of 8, for 10 tiles and 1 spare (10%).
      4 laid whole, and 6 cut into 8 pieces.

    Slivers
      None under 100 mm. The thinnest piece is 178 mm.

    Cut list
      {key}
      No.  Room  Lay at    Size     Factory  Tile  From         Mark at  Turn  Notes
        1  a     5,5       481x300  NES-     1     new tile     119,0
        2  a     1098,5    297x300  N-SW     2     new tile     0,0
        3  a     1098,617  297x300  N-SW     2     offcut of 2  303,0    half
    >   4  a     5,311     178x300  NES-     3     new tile     422,0
        5  a     5,923     178x296  -ES-     3     offcut of 4  0,4      half
        6  a     5,617     481x300  NES-     4     new tile     119,0
        7  a     189,923   600x296  -ESW     5     new tile     0,0
        8  a     795,923   600x296  -ESW     6     new tile     0,0

    """)
}

test "two laid tiles fix a stagger by thirds, from off the floor" with scenarios {
  plan = """
    tile 600x300
    joint 3
    box 8
    pattern third
    rows east-west
    laid -1100,-601
    laid -1300,-298 within 2
    room porch 0,0 1400x1000
    """
  expect_report(plan, """
    Layout
      600x300 tiles, staggered by a third, in rows that run east-west.
      Joints 3 mm, wall gaps 5 mm, blade 2 mm.
      Floor 1,400,000 mm2 = tile 1,356,804 + joints 19,296 + gaps 23,900.

    Alignment
    > A tile's south-west corner is at -1100,-601.
    > A tile's south-west corner is at -1300,-298, 1 mm off.
      Thin pieces: 5, or 0 without alignment. Boxes: 2, or 2 without.

    Starting lines
      Line A runs east-west for 1400 mm, at y = 308.
        Its west end is 308 mm north of the south wall of room porch.
        Its east end is 308 mm north of the south wall of room porch.
      Line B runs north-south for 1000 mm, at x = 709.
        Its south end is 691 mm west of the east wall of room porch.
        Its north end is 691 mm west of the east wall of room porch.
      Lay a whole tile north of line A and east of line B, with its edges on both.
    > Going north from line A, rows start 0, 402, 201 mm east of line B, and then repeat.

    To buy
      2 boxes of 8, for 9 tiles and 1 spare (10%).
      4 laid whole, and 5 cut into 9 pieces.

    Slivers
      Under 100 mm, along a wall: no. 4, 6, 7, 8, 9.

    Cut list
      {key}
      No.  Room   Lay at    Size     Factory  Tile  From         Mark at  Turn  Notes
        1  porch  5,5       299x300  NES-     1     new tile     301,0
        2  porch  1111,611  284x300  N-SW     1     offcut of 1  0,0
        3  porch  910,5     485x300  N-SW     2     new tile     0,0
        4  porch  1312,308  83x300   N-SW     2     offcut of 3  517,0    half  sliver of 83 mm
        5  porch  5,611     500x300  NES-     3     new tile     100,0
        6  porch  5,308     98x300   NES-     3     offcut of 5  0,0      half  sliver of 98 mm
        7  porch  5,914     299x81   -ES-     4     new tile     301,0          sliver of 81 mm
        8  porch  307,914   600x81   -ESW     5     new tile     0,0            sliver of 81 mm
        9  porch  910,914   485x81   --SW     5     offcut of 8  115,219  half  sliver of 81 mm

    """)
}

test "the first alignment that clashes with those above it is named" with scenarios {
  plan = """
    tile 300x300
    joint 3
    box 10
    room a 0,0 1000x1000
    full west room a
    full south room a
    full east room a
    center joint y room a
    """
  expect_mistake(
    plan,
    "line 7: no position of the pattern keeps both this alignment and those above it",
  )
}

test "an alignment has to name a place of the right kind" with scenarios {
  plan = """
    tile 300x300
    joint 3
    box 10
    room back 0,0 1000x1000
    center tile x room back
    center tile y door back
    """
  expect_mistake(plan, "line 6: the plan has no door back")
}
