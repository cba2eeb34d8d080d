# A small bathroom, with a doorway to the south and boxed-in pipes in one corner.
tile 600x300
joint 3
box 8
pattern half

room bath 0,0 1500x1100
door entry 200,-100 700x100
cabinet pipes 1300,900 200x200
