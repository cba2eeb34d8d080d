# A kitchen, a hall and a bathroom. All lengths are in millimeters.
tile 600x300
joint 3
pattern half
box 8
sliver 60

room kitchen 0,0 3620,0 3620,3050 1200,3050 1200,2440 0,2440
room hall 3730,0 1260x4300
room bath 1800,3160 1820x1140

door kitchen 3620,900 110x820
door bath 3620,3400 110x700
door front 3900,-150 900x150

cabinet counter 0,0 2400,0 2400,600 600,600 600,1800 0,1800
cabinet shower 1800,3160 760x1140
hidden fridge 0,1800 650x640
