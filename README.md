# Floor Tile Starting Lines

A command that positions a tile pattern across connected rooms. SPEC.md describes it.
