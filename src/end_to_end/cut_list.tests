// The cut list's rows and their notes, with and without `oversize`.
import server/scenarios { run_command }
import ../main { expect_mistake, expect_report, key, with_tool }

test "the cut list has offcuts, turns, notches and slivers" with scenarios {
  plan = "tile 300x300\njoint 0\ngap 0\nbox 5\nroom a 0,0 40,0 40,590 30,590 30,600 0,600"
  with_tool(() => {
    lines = run_command("-", input: plan).stdout.lines().map(line => line.words().list().join(" "))
    expect lines.has(
      "No whole tile fits. Lay piece 1 with its south side on line A, and its west side on line B."
    )
    expect lines.has("Under 100 mm, along a wall: no. 1, 2.")
    expect lines.last_items(2) == [
      "1 a 0,0 40x300 N-SW 1 new tile 0,0 sliver of 40 mm",
      "2 a 0,300 40x300 N-SW 1 offcut of 1 260,0 half notch 10x10 at 30,290; sliver of 30 mm",
    ]
  })
}

test "a piece with a post in its middle says that it has a closed hole" with scenarios {
  plan = """
    tile 600x600
    joint 3
    box 8
    room a 0,0 3000x3000
    cabinet post 1450,1450 100x100
    """
  expect_report(plan, """
    Layout
      600x600 tiles, laid straight, in rows that run east-west.
      Joints 3 mm, wall gaps 5 mm, blade 2 mm.
      Floor 8,990,000 mm2 = tile 8,856,384 + joints 71,616 + gaps 62,000.

    Starting lines
      Line A runs east-west for 3000 mm, at y = 1200.
        Its west end is 1200 mm north of the south wall of room a.
        Its east end is 1200 mm north of the south wall of room a.
      Line B runs north-south for 3000 mm, at x = 1803.
        Its south end is 1197 mm west of the east wall of room a.
        Its north end is 1197 mm west of the east wall of room a.
      Lay a whole tile north of line A and east of line B, with its edges on both.

    To buy
      4 boxes of 8, for 25 tiles and 3 spares (10%).
      8 laid whole, and 17 cut into 17 pieces.

    Slivers
      None under 200 mm. The thinnest piece is 245 mm.

    Cut list
      {key}
      No.  Room  Lay at     Size     Factory  Tile  From      Mark at  Turn  Notes
        1  a     5,5        589x589  NE--     1     new tile  11,11
        2  a     597,5      600x589  NE-W     2     new tile  0,11
        3  a     1200,5     600x589  NE-W     3     new tile  0,11
        4  a     1803,5     600x589  NE-W     4     new tile  0,11
        5  a     2406,5     589x589  N--W     5     new tile  0,11
        6  a     5,597      589x600  NES-     6     new tile  11,0
        7  a     2406,597   589x600  N-SW     7     new tile  0,0
        8  a     5,1200     589x600  NES-     8     new tile  11,0
    >   9  a     1200,1200  600x600  NESW     9     new tile  0,0            notch 110x110 at 245,245; closed hole, split it for a post
       10  a     2406,1200  589x600  N-SW     10    new tile  0,0
       11  a     5,1803     589x600  NES-     11    new tile  11,0
       12  a     2406,1803  589x600  N-SW     12    new tile  0,0
       13  a     5,2406     589x589  -ES-     13    new tile  11,0
       14  a     597,2406   600x589  -ESW     14    new tile  0,0
       15  a     1200,2406  600x589  -ESW     15    new tile  0,0
       16  a     1803,2406  600x589  -ESW     16    new tile  0,0
       17  a     2406,2406  589x589  --SW     17    new tile  0,0

    """)
}

test "oversize is added on each cut side, and the row says what to mark" with scenarios {
  plan = """
    tile 600x300
    joint 3
    box 8
    oversize 10
    pattern third
    room wc 0,0 1070x1060
    """
  expect_report(plan, """
    Layout
      600x300 tiles, staggered by a third, in rows that run east-west.
    > Joints 3 mm, wall gaps 5 mm, blade 2 mm, oversize 10 mm.
      Floor 1,134,200 mm2 = tile 1,098,537 + joints 14,463 + gaps 21,200.

    Starting lines
      Line A runs east-west for 1070 mm, at y = 531.
        Its west end is 529 mm south of the north wall of room wc.
        Its east end is 529 mm south of the north wall of room wc.
      Line B runs north-south for 1060 mm, at x = 335.
        Its south end is 335 mm east of the west wall of room wc.
        Its north end is 335 mm east of the west wall of room wc.
      Lay a whole tile north of line A and east of line B, with its edges on both.
      Going north from line A, rows start 0, 201, 402 mm east of line B, and then repeat.

    To buy
      2 boxes of 8, for 8 tiles and 1 spare (10%).
      2 laid whole, and 6 cut into 8 pieces.

    Slivers
      None under 100 mm. The thinnest piece is 126 mm.

    Cut list
      {key}
      No.  Room  Lay at   Size     Factory  Tile  From         Mark at  Turn  Notes
    >   1  wc    5,5      528x220  NE--     1     new tile     62,70          mark 538x230
        2  wc    536,5    529x220  N--W     2     new tile     0,70           mark 539x230
    >   3  wc    737,228  328x300  N-SW     3     new tile     0,0            mark 338x300
        4  wc    938,531  127x300  N-SW     3     offcut of 3  463,0    half  mark 137x300
        5  wc    5,531    327x300  NES-     4     new tile     263,0          mark 337x300
        6  wc    5,228    126x300  NES-     4     offcut of 5  0,0      half  mark 136x300
        7  wc    5,834    528x221  -ES-     5     new tile     62,0           mark 538x231
        8  wc    536,834  529x221  --SW     6     new tile     0,0            mark 539x231

    """)
}

test "a piece that's cut on opposite sides grows at both" with scenarios {
  plan = """
    tile 600x600
    joint 3
    box 4
    oversize 20
    room closet 0,0 370x1380
    """
  expect_report(plan, """
    Layout
      600x600 tiles, laid straight, in rows that run east-west.
      Joints 3 mm, wall gaps 5 mm, blade 2 mm, oversize 20 mm.
      Floor 510,600 mm2 = tile 491,040 + joints 2,160 + gaps 17,400.

    Starting lines
      Line A runs east-west for 370 mm, at y = 390.
        Its west end is 390 mm north of the south wall of room closet.
        Its east end is 390 mm north of the south wall of room closet.
      Line B runs north-south for 1380 mm, at x = 5.
        Its south end is 5 mm east of the west wall of room closet.
        Its north end is 5 mm east of the west wall of room closet.
      No whole tile fits. Lay piece 2 with its south side on line A, and its west side on line B.

    To buy
      1 box of 4, for 3 tiles and 1 spare (10%).
      0 laid whole, and 3 cut into 3 pieces.

    Slivers
      None under 200 mm. The thinnest piece is 360 mm.

    Cut list
      {key}
      No.  Room    Lay at  Size     Factory  Tile  From      Mark at  Turn  Notes
    >   1  closet  5,5     360x382  N---     1     new tile  0,198          mark 400x402
    >   2  closet  5,390   360x600  N-S-     2     new tile  0,0            mark 400x600
    >   3  closet  5,993   360x382  --S-     3     new tile  0,0            mark 400x402

    """)
}

test "a notch gets no oversize, and its note follows the size to mark" with scenarios {
  plan = """
    tile 600x300
    joint 3
    box 8
    oversize 10
    pattern half
    room bath 0,0 1590x1490
    door bath 440,-100 700x100
    cabinet pipes 0,800 230x200
    """
  expect_report(plan, """
    Layout
      600x300 tiles, staggered by half, in rows that run east-west.
      Joints 3 mm, wall gaps 5 mm, blade 2 mm, oversize 10 mm.
      Floor 2,393,100 mm2 = tile 2,325,464 + joints 33,636 + gaps 34,000.
      Door bath opens only into room bath.
      Tiles stop up to 8 mm from the south wall of room bath.

    Starting lines
      Line A runs east-west for 1590 mm, at y = 614.
        Its west end is 186 mm south of cabinet pipes.
        Its east end is 614 mm north of the south wall of room bath.
      Line B runs north-south for 1590 mm, at x = 487.
        Its south end is 47 mm east of the west side of door bath.
        Its north end is 487 mm east of the west wall of room bath.
      Lay a whole tile north of line A and east of line B, with its edges on both.
      Going north from line A, rows start 0, 301 mm east of line B, and then repeat.

    To buy
      3 boxes of 8, for 16 tiles and 2 spares (10%).
      5 laid whole, and 11 cut into 14 pieces.

    Slivers
      None under 100 mm. The thinnest piece is 100 mm.

    Cut list
      {key}
      No.  Room       Lay at     Size     Factory  Tile  From          Mark at  Turn  Notes
        1  bath       5,8        479x300  NES-     1     new tile      111,0          mark 489x300
        2  bath       1090,8     495x300  N-SW     2     new tile      0,0            mark 505x300
        3  bath       5,311      177x300  NES-     3     new tile      413,0          mark 187x300
        4  bath       5,1005     177x212  NE--     3     offcut of 3   0,0      half  mark 187x222
        5  bath       1391,311   194x300  N-SW     4     new tile      0,0            mark 204x300
        6  bath       1391,917   194x300  N-SW     4     offcut of 5   396,0    half  mark 204x300
    >   7  bath       5,614      479x300  NES-     5     new tile      111,0          mark 489x300; notch 230x119 at 0,181
        8  bath       1090,614   495x300  N-SW     6     new tile      0,0            mark 505x300
    >   9  bath       185,917    600x300  NESW     7     new tile      0,0            notch 50x88 at 0,0
       10  bath       5,1220     479x265  -ES-     8     new tile      111,0          mark 489x275
       11  bath       487,1220   600x265  -ESW     9     new tile      0,0            mark 600x275
       12  bath       1090,1220  495x265  --SW     10    new tile      0,0            mark 505x275
       13  door bath  788,-95    347x100  N--W     11    new tile      0,190          mark 357x110
       14  door bath  445,-95    340x100  NE--     11    offcut of 13  0,0      half  mark 350x110

    """)
}

test "an oversize piece that gets a quarter turn has one size to mark" with scenarios {
  plan = """
    tile 400x400
    joint 2
    box 6
    oversize 5
    grain plain
    room porch 0,0 1250x1350
    cabinet bench 0,0 490x320
    """
  expect_report(plan, """
    Layout
      400x400 tiles, laid straight, in rows that run east-west.
      Joints 2 mm, wall gaps 5 mm, blade 2 mm, oversize 5 mm.
      Floor 1,530,700 mm2 = tile 1,490,972 + joints 13,828 + gaps 25,900.

    Starting lines
      Line A runs east-west for 1250 mm, at y = 649.
        Its west end is 329 mm north of cabinet bench.
        Its east end is 649 mm north of the south wall of room porch.
      Line B runs north-south for 1350 mm, at x = 630.
        Its south end is 140 mm east of cabinet bench.
        Its north end is 620 mm west of the east wall of room porch.
      Lay a whole tile north of line A and east of line B, with its edges on both.

    To buy
      3 boxes of 6, for 14 tiles and 2 spares (10%).
      3 laid whole, and 11 cut into 12 pieces.

    Slivers
      None under 133 mm. The thinnest piece is 133 mm.

    Cut list
      {key}
      No.  Room   Lay at     Size     Factory  Tile  From         Mark at  Turn          Notes
        1  porch  630,5      400x240  NE-W     1     new tile     0,155                  mark 400x245
    >   2  porch  495,5      133x240  NE--     1     offcut of 1  155,0    quarter left  mark 245x138
        3  porch  1032,5     213x240  N--W     2     new tile     0,155                  mark 218x245
        4  porch  228,247    400x400  NESW     3     new tile     0,0                    notch 267x78 at 0,0
        5  porch  1032,247   213x400  N-SW     4     new tile     0,0                    mark 218x400
        6  porch  5,325      221x322  NE--     5     new tile     174,73                 mark 226x327
        7  porch  5,649      221x400  NES-     6     new tile     174,0                  mark 226x400
        8  porch  1032,649   213x400  N-SW     7     new tile     0,0                    mark 218x400
        9  porch  5,1051     221x294  -ES-     8     new tile     174,0                  mark 226x299
       10  porch  228,1051   400x294  -ESW     9     new tile     0,0                    mark 400x299
       11  porch  630,1051   400x294  -ESW     10    new tile     0,0                    mark 400x299
       12  porch  1032,1051  213x294  --SW     11    new tile     0,0                    mark 218x299

    """)
}

test "slivers are measured once they're trimmed" with scenarios {
  plan = """
    tile 300x300
    joint 4
    box 10
    oversize 15
    room hall 0,0 1120x1150
    center tile x room hall
    full south room hall
    """
  expect_report(plan, """
    Layout
      300x300 tiles, laid straight, in rows that run east-west.
      Joints 4 mm, wall gaps 5 mm, blade 2 mm, oversize 15 mm.
      Floor 1,288,000 mm2 = tile 1,234,032 + joints 31,368 + gaps 22,600.

    Alignment
      A tile is centered in x on room hall.
      Tiles start full at the south side of room hall.
      Thin pieces: 8, or 0 without alignment. Boxes: 2, or 2 without.

    Starting lines
      Line A runs east-west for 1120 mm, at y = 613.
        Its west end is 537 mm south of the north wall of room hall.
        Its east end is 537 mm south of the north wall of room hall.
      Line B runs north-south for 1150 mm, at x = 410.
        Its south end is 410 mm east of the west wall of room hall.
        Its north end is 410 mm east of the west wall of room hall.
      Lay a whole tile north of line A and east of line B, with its edges on both.

    To buy
      2 boxes of 10, for 16 tiles and 2 spares (10%).
      9 laid whole, and 7 cut into 11 pieces.

    Slivers
    > Under 100 mm, along a wall: no. 1, 2, 3, 4, 5, 6, 7, 8.

    Cut list
      {key}
      No.  Room  Lay at    Size     Factory  Tile  From         Mark at  Turn  Notes
        1  hall  5,5       97x300   NES-     1     new tile     188,0          mark 112x300; sliver of 97 mm
        2  hall  1018,5    97x300   N-SW     1     offcut of 1  0,0            mark 112x300; sliver of 97 mm
        3  hall  5,309     97x300   NES-     2     new tile     188,0          mark 112x300; sliver of 97 mm
        4  hall  1018,309  97x300   N-SW     2     offcut of 3  0,0            mark 112x300; sliver of 97 mm
        5  hall  5,613     97x300   NES-     3     new tile     188,0          mark 112x300; sliver of 97 mm
        6  hall  1018,613  97x300   N-SW     3     offcut of 5  0,0            mark 112x300; sliver of 97 mm
    >   7  hall  5,917     97x228   -ES-     4     new tile     188,0          mark 112x243; sliver of 97 mm
    >   8  hall  1018,917  97x228   --SW     4     offcut of 7  0,0            mark 112x243; sliver of 97 mm
        9  hall  106,917   300x228  -ESW     5     new tile     0,0            mark 300x243
       10  hall  410,917   300x228  -ESW     6     new tile     0,0            mark 300x243
       11  hall  714,917   300x228  -ESW     7     new tile     0,0            mark 300x243

    """)
}

test "a piece that gets less than its oversize says how much it has" with scenarios {
  plan = """
    tile 600x300
    joint 3
    box 8
    rows east-west
    oversize 10
    room a 0,0 1211x613
    """
  expect_report(plan, """
    Layout
      600x300 tiles, laid straight, in rows that run east-west.
      Joints 3 mm, wall gaps 5 mm, blade 2 mm, oversize 10 mm.
      Floor 742,343 mm2 = tile 718,800 + joints 5,403 + gaps 18,140.

    Starting lines
      Line A runs east-west for 1211 mm, at y = 5.
        Its west end is 5 mm north of the south wall of room a.
        Its east end is 5 mm north of the south wall of room a.
      Line B runs north-south for 613 mm, at x = 5.
        Its south end is 5 mm east of the west wall of room a.
        Its north end is 5 mm east of the west wall of room a.
      No whole tile fits. Lay piece 1 with its south side on line A, and its west side on line B.

    To buy
      1 box of 8, for 4 tiles and 1 spare (10%).
      0 laid whole, and 4 cut into 4 pieces.

    Slivers
      None under 100 mm. The thinnest piece is 300 mm.

    Cut list
      {key}
      No.  Room  Lay at   Size     Factory  Tile  From      Mark at  Turn  Notes
    >   1  a     5,5      599x300  NES-     1     new tile  0,0            mark 600x300; only 1 mm extra east-west
    >   2  a     607,5    599x300  N-SW     2     new tile  0,0            mark 600x300; only 1 mm extra east-west
    >   3  a     5,308    599x300  NES-     3     new tile  0,0            mark 600x300; only 1 mm extra east-west
    >   4  a     607,308  599x300  N-SW     4     new tile  0,0            mark 600x300; only 1 mm extra east-west

    """)
}

test "short extras, notches, a closed hole and a sliver are noted in that order" with scenarios {
  plan = """
    tile 600x600
    joint 3
    box 8
    oversize 20
    room shower 0,0 590x1190
    cabinet drain 150,250 100x100
    cabinet pipe 490,1090 100x100
    center tile x room shower
    center joint y room shower
    """
  expect_report(plan, """
    Layout
      600x600 tiles, laid straight, in rows that run east-west.
      Joints 3 mm, wall gaps 5 mm, blade 2 mm, oversize 20 mm.
      Floor 682,100 mm2 = tile 660,560 + joints 1,740 + gaps 19,800.

    Alignment
      A tile is centered in x on room shower.
      A joint is centered in y on room shower.
      Thin pieces: 1, or 2 without alignment. Boxes: 1, or 1 without.

    Starting lines
      Line A runs east-west for 590 mm, at y = 597.
        Its west end is 593 mm south of the north wall of room shower.
        Its east end is 493 mm south of cabinet pipe.
      Line B runs north-south for 1190 mm, at x = 5.
        Its south end is 5 mm east of the west wall of room shower.
        Its north end is 5 mm east of the west wall of room shower.
      No whole tile fits. Lay piece 2 with its south side on line A, and its west side on line B.

    To buy
      1 box of 8, for 2 tiles and 1 spare (10%).
      0 laid whole, and 2 cut into 2 pieces.

    Slivers
      Under 200 mm, along a wall: no. 1.

    Cut list
      {key}
      No.  Room    Lay at  Size     Factory  Tile  From      Mark at  Turn  Notes
    >   1  shower  5,5     580x589  N---     1     new tile  0,0            mark 600x600; only 20 mm extra east-west; only 11 mm extra north-south; notch 110x110 at 140,240; closed hole, split it for a post; sliver of 140 mm
        2  shower  5,597   580x588  --S-     2     new tile  0,0            mark 600x600; only 20 mm extra east-west; only 12 mm extra north-south; notch 100x100 at 480,488

    """)
}

test "an oversize of 0 changes nothing" with scenarios {
  plan = """
    tile 600x300
    joint 3
    box 8
    oversize 0
    pattern third
    room wc 0,0 1070x1060
    """
  expect_report(plan, """
    Layout
      600x300 tiles, staggered by a third, in rows that run east-west.
    > Joints 3 mm, wall gaps 5 mm, blade 2 mm.
      Floor 1,134,200 mm2 = tile 1,098,537 + joints 14,463 + gaps 21,200.

    Starting lines
      Line A runs east-west for 1070 mm, at y = 531.
        Its west end is 529 mm south of the north wall of room wc.
        Its east end is 529 mm south of the north wall of room wc.
      Line B runs north-south for 1060 mm, at x = 335.
        Its south end is 335 mm east of the west wall of room wc.
        Its north end is 335 mm east of the west wall of room wc.
      Lay a whole tile north of line A and east of line B, with its edges on both.
      Going north from line A, rows start 0, 201, 402 mm east of line B, and then repeat.

    To buy
      2 boxes of 8, for 8 tiles and 1 spare (10%).
      2 laid whole, and 6 cut into 8 pieces.

    Slivers
      None under 100 mm. The thinnest piece is 126 mm.

    Cut list
      {key}
      No.  Room  Lay at   Size     Factory  Tile  From         Mark at  Turn  Notes
        1  wc    5,5      528x220  NE--     1     new tile     72,80
        2  wc    536,5    529x220  N--W     2     new tile     0,80
        3  wc    737,228  328x300  N-SW     3     new tile     0,0
        4  wc    938,531  127x300  N-SW     3     offcut of 3  473,0    half
        5  wc    5,531    327x300  NES-     4     new tile     273,0
        6  wc    5,228    126x300  NES-     4     offcut of 5  0,0      half
        7  wc    5,834    528x221  -ES-     5     new tile     72,0
        8  wc    536,834  529x221  --SW     6     new tile     0,0

    """)
}

test "an oversize that's too large, or is given twice, is a mistake" with scenarios {
  (lines, message) = each(
    ("oversize 101", "line 4: expected a whole number from 0 to 100, but found `101`"),
    ("oversize 10\noversize 5", "line 5: oversize is already on line 4"),
  )
  expect_mistake(
    "tile 600x300\njoint 3\nbox 8\n{lines}\npattern third\nroom wc 0,0 1070x1060",
    message,
  )
}
