// What the Layout and Starting lines sections say.
import server/scenarios { run_command }
import ../main { expect_report, key, with_tool }

test "the report says where a joint widens the wall gap" with scenarios {
  plan = """
    tile 300x300
    joint 10
    box 10
    room a 0,0 950x950
    """
  expect_report(plan, """
    Layout
      300x300 tiles, laid straight, in rows that run east-west.
      Joints 10 mm, wall gaps 5 mm, blade 2 mm.
      Floor 902,500 mm2 = tile 810,000 + joints 73,600 + gaps 18,900.
    > Tiles stop up to 15 mm from the north wall of room a.
    > Tiles stop up to 15 mm from the east wall of room a.
    > Tiles stop up to 15 mm from the south wall of room a.
    > Tiles stop up to 15 mm from the west wall of room a.

    Starting lines
      Line A runs east-west for 950 mm, at y = 325.
        Its west end is 325 mm north of the south wall of room a.
        Its east end is 325 mm north of the south wall of room a.
      Line B runs north-south for 950 mm, at x = 325.
        Its south end is 325 mm east of the west wall of room a.
        Its north end is 325 mm east of the west wall of room a.
      Lay a whole tile north of line A and east of line B, with its edges on both.

    To buy
      1 box of 10, for 9 tiles and 1 spare (10%).
      9 laid whole, and 0 cut into 0 pieces.

    Slivers
      None.

    Cut list
      Nothing needs cutting.

    """)
}

test "widened gaps at cabinets and doorways come in the plan's order" with scenarios {
  plan = """
    tile 300x300
    joint 10
    box 10
    cabinet unit 937,0 313x620
    room a 0,0 1250x620
    door front 0,-314 620x314
    """
  expect_report(plan, """
    Layout
      300x300 tiles, laid straight, in rows that run east-west.
      Joints 10 mm, wall gaps 5 mm, blade 2 mm.
      Floor 775,620 mm2 = tile 720,000 + joints 37,010 + gaps 18,610.
      Door front opens only into room a.
    > Tiles stop up to 12 mm from cabinet unit.
    > Tiles stop up to 9 mm from the south side of door front.

    Starting lines
      Line A runs east-west for 937 mm, at y = 5.
        Its west end is 319 mm north of the south side of door front.
        Its east end is 5 mm north of the south wall of room a.
      Line B runs north-south for 934 mm, at x = 315.
        Its south end is 305 mm west of the east side of door front.
        Its north end is 315 mm east of the west wall of room a.
      Lay a whole tile north of line A and east of line B, with its edges on both.

    To buy
      1 box of 10, for 8 tiles and 1 spare (10%).
      8 laid whole, and 0 cut into 0 pieces.

    Slivers
      None.

    Cut list
      Nothing needs cutting.

    """)
}

test "a gap is widened even if only every other row stops short" with scenarios {
  plan = """
    tile 600x300
    joint 10
    box 10
    pattern half
    rows east-west
    room a 0,0 1228x620
    """
  expect_report(plan, """
    Layout
      600x300 tiles, staggered by half, in rows that run east-west.
      Joints 10 mm, wall gaps 5 mm, blade 2 mm.
      Floor 761,360 mm2 = tile 719,400 + joints 23,580 + gaps 18,380.
    > Tiles stop up to 9 mm from the east wall of room a.
    > Tiles stop up to 9 mm from the west wall of room a.

    Starting lines
      Line A runs east-west for 1228 mm, at y = 315.
        Its west end is 305 mm south of the north wall of room a.
        Its east end is 305 mm south of the north wall of room a.
      Line B runs north-south for 620 mm, at x = 314.
        Its south end is 314 mm east of the west wall of room a.
        Its north end is 314 mm east of the west wall of room a.
      Lay a whole tile north of line A and east of line B, with its edges on both.
      Going north from line A, rows start 0, 305 mm east of line B, and then repeat.

    To buy
      1 box of 10, for 4 tiles and 1 spare (10%).
      3 laid whole, and 1 cut into 2 pieces.

    Slivers
      None under 100 mm. The thinnest piece is 299 mm.

    Cut list
      {key}
      No.  Room  Lay at   Size     Factory  Tile  From         Mark at  Turn  Notes
        1  a     5,315    299x300  NES-     1     new tile     301,0
        2  a     924,315  299x300  N-SW     1     offcut of 1  0,0

    """)
}

test "a door that stops short of its second room is named" with scenarios {
  plan = """
    tile 600x300
    joint 3
    box 8
    room a 0,0 3000x3000
    room b 3110,0 3000x3000
    door one 3000,200 110x800
    door two 3000,1800 100x800
    """
  expect_report(plan, """
    Layout
      600x300 tiles, laid straight, in rows that run east-west.
      Joints 3 mm, wall gaps 5 mm, blade 2 mm.
      Floor 18,168,000 mm2 = tile 17,784,180 + joints 269,820 + gaps 114,000.
    > Door two opens only into room a.
      Tiles stop up to 8 mm from the north side of door two.

    Starting lines
      Line A runs east-west for 6110 mm, at y = 777.
        Its west end is 777 mm north of the south wall of room a.
        Its east end is 777 mm north of the south wall of room b.
      Line B runs north-south for 3000 mm, at x = 3268.
        Its south end is 158 mm east of the west wall of room b.
        Its north end is 158 mm east of the west wall of room b.
      Lay a whole tile north of line A and east of line B, with its edges on both.

    To buy
      15 boxes of 8, for 103 tiles and 11 spares (10%).
      73 laid whole, and 30 cut into 56 pieces.

    Slivers
      Under 100 mm, along a wall: no. 2, 4, 6, 8, 11, 12, 34, 36, 38, 40, 42, 44.

    Cut list
      {key}
      No.  Room  Lay at     Size     Factory  Tile  From          Mark at  Turn  Notes
        1  a     253,5      600x163  NE-W     1     new tile      0,137
        2  a     253,2898   600x97   -ESW     1     offcut of 1   0,0            sliver of 97 mm
        3  a     856,5      600x163  NE-W     2     new tile      0,137
        4  a     856,2898   600x97   -ESW     2     offcut of 3   0,0            sliver of 97 mm
        5  a     1459,5     600x163  NE-W     3     new tile      0,137
        6  a     1459,2898  600x97   -ESW     3     offcut of 5   0,0            sliver of 97 mm
        7  a     2062,5     600x163  NE-W     4     new tile      0,137
        8  a     2062,2898  600x97   -ESW     4     offcut of 7   0,0            sliver of 97 mm
        9  a     2665,5     330x163  N--W     5     new tile      0,137
       10  a     5,5        245x163  NE--     5     offcut of 9   355,137
       11  a     2665,2898  330x97   --SW     5     offcut of 9   0,0            sliver of 97 mm
       12  a     5,2898     245x97   -ES-     5     offcut of 11  355,0          sliver of 97 mm
       13  a     2665,171   600x300  NESW     6     new tile      0,0            notch 120x34 at 330,0
       14  a     2665,777   600x300  NESW     7     new tile      0,0            notch 120x82 at 330,218
       15  a     5,1080     245x300  NES-     8     new tile      355,0
       16  a     5,1383     245x300  NES-     8     offcut of 15  0,0      half
       17  a     2665,1080  330x300  N-SW     9     new tile      0,0
       18  a     5,171      245x300  NES-     9     offcut of 17  355,0
       19  a     2665,1383  330x300  N-SW     10    new tile      0,0
       20  a     5,474      245x300  NES-     10    offcut of 19  355,0
       21  a     5,1686     245x300  NES-     11    new tile      355,0
       22  a     5,1989     245x300  NES-     11    offcut of 21  0,0      half
       23  a     2665,1686  430x300  N-SW     12    new tile      0,0            notch 100x119 at 330,0
       24  b     3115,1080  150x300  NES-     12    offcut of 23  450,0
       25  a     2665,1989  430x300  N-SW     13    new tile      0,0
       26  b     3115,1383  150x300  NES-     13    offcut of 25  450,0
       27  a     5,2292     245x300  NES-     14    new tile      355,0
       28  a     5,2595     245x300  NES-     14    offcut of 27  0,0      half
       29  a     2665,2292  430x300  N-SW     15    new tile      0,0
       30  b     3115,1686  150x300  NES-     15    offcut of 29  450,0
       31  a     2665,2595  330x300  N-SW     16    new tile      0,0
       32  a     5,777      245x300  NES-     16    offcut of 31  355,0
       33  b     3268,5     600x163  NE-W     17    new tile      0,137
       34  b     3268,2898  600x97   -ESW     17    offcut of 33  0,0            sliver of 97 mm
       35  b     3871,5     600x163  NE-W     18    new tile      0,137
       36  b     3871,2898  600x97   -ESW     18    offcut of 35  0,0            sliver of 97 mm
       37  b     4474,5     600x163  NE-W     19    new tile      0,137
       38  b     4474,2898  600x97   -ESW     19    offcut of 37  0,0            sliver of 97 mm
       39  b     5077,5     600x163  NE-W     20    new tile      0,137
       40  b     5077,2898  600x97   -ESW     20    offcut of 39  0,0            sliver of 97 mm
       41  b     5680,5     425x163  N--W     21    new tile      0,137
       42  b     5680,2898  425x97   --SW     21    offcut of 41  0,0            sliver of 97 mm
       43  b     3115,5     150x163  NE--     21    offcut of 41  450,137
       44  b     3115,2898  150x97   -ES-     21    offcut of 42  450,0          sliver of 97 mm
       45  b     5680,171   425x300  N-SW     22    new tile      0,0
       46  b     3115,1989  150x300  NES-     22    offcut of 45  450,0
       47  b     5680,474   425x300  N-SW     23    new tile      0,0
       48  b     3115,2292  150x300  NES-     23    offcut of 47  450,0
       49  b     5680,777   425x300  N-SW     24    new tile      0,0
       50  b     3115,2595  150x300  NES-     24    offcut of 49  450,0
       51  b     5680,1080  425x300  N-SW     25    new tile      0,0
       52  b     5680,1383  425x300  N-SW     26    new tile      0,0
       53  b     5680,1686  425x300  N-SW     27    new tile      0,0
       54  b     5680,1989  425x300  N-SW     28    new tile      0,0
       55  b     5680,2292  425x300  N-SW     29    new tile      0,0
       56  b     5680,2595  425x300  N-SW     30    new tile      0,0

    """)
}

test "doors that open into one place are named in the plan's order" with scenarios {
  plan = """
    tile 600x600
    joint 3
    box 8
    door step 100,-300 800x200
    room hall 0,0 1200x1500
    door front 100,-100 800x100
    door wc 1200,700 100x800
    room wc 1300,700 900x800
    door back 400,1500 800x100
    """
  expect_report(plan, """
    Layout
      600x600 tiles, laid straight, in rows that run east-west.
      Joints 3 mm, wall gaps 5 mm, blade 2 mm.
      Floor 2,920,000 mm2 = tile 2,855,025 + joints 24,075 + gaps 40,900.
    > Door step opens only into door front.
    > Door back opens only into room hall.
      Tiles stop up to 8 mm from the south wall of room hall.

    Starting lines
      Line A runs east-west for 1200 mm, at y = 611.
        Its west end is 611 mm north of the south wall of room hall.
        Its east end is 611 mm north of the south wall of room hall.
      Line B runs north-south for 1500 mm, at x = 5.
        Its south end is 5 mm east of the west wall of room hall.
        Its north end is 5 mm east of the west wall of room hall.
      Lay a whole tile north of line A and east of line B, with its edges on both.

    To buy
      2 boxes of 8, for 10 tiles and 1 spare (10%).
      2 laid whole, and 8 cut into 10 pieces.

    Slivers
      None under 200 mm. The thinnest piece is 200 mm.

    Cut list
      {key}
      No.  Room       Lay at     Size     Factory  Tile  From         Mark at  Turn  Notes
        1  hall       608,8      587x600  N-SW     1     new tile     0,0
        2  hall       608,611    600x600  NESW     2     new tile     0,0            notch 13x94 at 587,0
        3  hall       5,1214     600x381  -ESW     3     new tile     0,0            notch 400x100 at 0,281
        4  hall       608,1214   600x381  -ESW     4     new tile     0,0            notch 13x100 at 587,281
        5  wc         1211,705   600x506  NE-W     5     new tile     0,94
        6  wc         1814,705   381x506  N--W     6     new tile     0,94
        7  wc         1211,1214  600x281  -ESW     7     new tile     0,0
        8  door step  105,-295   500x300  NE--     7     offcut of 7  100,300
        9  wc         1814,1214  381x281  --SW     8     new tile     0,0
       10  door step  608,-295   287x300  N--W     8     offcut of 9  0,300

    """)
}

// The pitch of 302 has its thirds at 100 and 201, and the first tile's row is the one at 100.
test "a staggered pattern says how each row is shifted" with scenarios {
  plan = "tile 300x100\njoint 2\nbox 5\npattern third\nrows north-south\nroom a 0,0 2000x2000"
  with_tool(() => {
    expect run_command("-", input: plan).stdout
      .contains("Going east from line B, rows start 0, 101, 202 mm north of line A")
  })
}

test "with no whole tile, the report says where the first piece goes" with scenarios {
  plan = """
    tile 1200x600
    joint 3
    box 2
    pattern half
    room wc 0,0 900x1400
    door d 100,-100 700x100
    """
  expect_report(plan, """
    Layout
      1200x600 tiles, staggered by half, in rows that run east-west.
      Joints 3 mm, wall gaps 5 mm, blade 2 mm.
      Floor 1,330,000 mm2 = tile 1,298,960 + joints 7,140 + gaps 23,900.
      Door d opens only into room wc.

    Starting lines
      Line A runs east-west for 700 mm, at y = -95.
        Its west end is 5 mm north of the south side of door d.
        Its east end is 5 mm north of the south side of door d.
      Line B runs north-south for 1500 mm, at x = 105.
        Its south end is 5 mm east of the west side of door d.
        Its north end is 105 mm east of the west wall of room wc.
    > No whole tile fits. Lay piece 1 with its south side on line A, and its west side 100 mm west of line B.

    To buy
      2 boxes of 2, for 3 tiles and 1 spare (10%).
      0 laid whole, and 3 cut into 4 pieces.

    Slivers
      None under 200 mm. The thinnest piece is 311 mm.

    Cut list
      {key}
      No.  Room  Lay at   Size     Factory  Tile  From         Mark at  Turn  Notes
        1  wc    5,-95    890x573  N---     1     new tile     0,27           notch 100x100 at 0,0; notch 100x100 at 790,0
        2  wc    451,481  444x600  N-SW     2     new tile     0,0
        3  wc    5,481    443x600  NES-     2     offcut of 2  757,0
        4  wc    5,1084   890x311  --S-     3     new tile     0,0

    """)
}
