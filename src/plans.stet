// What the user asks for: the materials, the pattern and the places in the house.
import ./rects { Rect }

// Ten meters for a tile and a kilometer for a house are far beyond any real job. They keep the
// arithmetic from overflowing, and the search finite.
pub const max_tile_side = 10_000
pub const max_distance = 1_000_000

pub type TileSide = Int where 1 <= it <= max_tile_side
pub type Spacing = Int where 0 <= it <= max_tile_side
pub type BoxSize = Int where it >= 1
pub type Percent = Int where 0 <= it <= 100
pub type Oversize = Int where 0 <= it <= 100

// The pattern repeats after this many rows.
pub table Stagger | rows: Int {
  straight        | 1
  half            | 2
  third           | 3
}

pub table Heading | text: Str {
  east_west       | "east-west"
  north_south     | "north-south"
}

pub table Compass | dx: Int | dy: Int | opposite: Compass {
  north           | 0       | 1       | :south
  east            | 1       | 0       | :west
  south           | 0       | -1      | :north
  west            | -1      | 0       | :east
}

// How a tile's face limits the turning of an offcut.
pub table Grain | text: Str {
  plain         | "plain"
  lengthwise    | "lengthwise"
  one_way       | "one-way"
}

// Rows run along a tile's length.
pub data Tile { length: TileSide, width: TileSide } where width <= length

pub data Settings {
  tile: Tile,
  joint: Spacing,
  box: BoxSize,
  sliver: Spacing,  // A piece that's thinner than this is penalized.
  gap: Spacing = 5,
  blade: Spacing = 2,
  oversize: Oversize = 0,  // Extra tile on each cut side of a piece, to trim as it's laid.
  spare: Percent = 10,
  stagger: Stagger = :straight,
  heading: Heading? = none,  // With none, both are tried.
  grain: Grain = :lengthwise,
} where sliver <= tile.width

pub type Kind = room | door | cabinet | hidden

pub data Place { kind: Kind, name: Text, region: List<Rect>, line: Int }

pub fn Place.title(self) -> Text { "{@kind.name} {@name}" }

// Rooms and doorways are the spaces, which make up the floor. The other places stand in them.
pub fn Place.is_space(self) -> Bool { @kind is :room | :door }

pub type Axis = x | y

// What's centered: the middle of a tile, of a joint, or of either one.
pub type Middle = tile | joint | either

// A room, a door or a cabinet, as an alignment sees it.
pub data Anchor { kind: Kind, name: Text, outer: Rect }

pub fn Anchor.title(self) -> Text { "{@kind.name} {@name}" }

pub type Wish =
  | center(Middle, Axis, Anchor)
  | full(Compass, Anchor)  // Tiles start uncut, one wall gap from this side.
  | laid(x: Int, y: Int)   // A tile has its south-west corner here.

// The pattern may be up to `tolerance` off what's wished for.
pub data Alignment { wish: Wish, tolerance: Spacing = 0, line: Int }

pub data Plan { settings: Settings, places: List<Place>, alignments: List<Alignment> = [] }

// A mistake in the plan. It has no line if it's about the plan as a whole.
pub data PlanError { line: Int?, message: Text }
