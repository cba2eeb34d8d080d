# Notes

## Open questions for the owner
- **Which turns?** The brief says that the pattern is turned, and also that everything is in whole
  millimeters. A diagonal can't be, so rows run east-west or north-south, and nothing between.
- **Where is a thin piece seen?** The brief doesn't say. It's taken to be worst in a doorway, then
  on the wall that faces one, then on other walls, and least at cabinets and in hidden places.
- **Do cabinets get a wall gap?** It's assumed that they do, and that no tile goes under them.

## Rules that must always hold
1. Every millimeter of floor is exactly one of tile, joint or wall gap. No tile overlaps another,
   and none is in a wall, under a cabinet or in the gap.
2. The pattern runs unbroken through every doorway: all the rooms share one set of joints.
3. No other position of the pattern has a smaller penalty for slivers than the one I'm given.
4. Every piece can really be cut: it fits in its tile, at least a blade's width from the others.
5. A cut edge never meets a joint. Each piece has the factory edges that its spot needs.
6. I don't run out of tiles, and I'm not told to buy a box more than I need with my spares.
7. If I snap the two lines where the report says, the cut list fits the floor.
