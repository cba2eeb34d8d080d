// Works a plan through, from its rooms to the boxes to buy.
import ./alignments { Grant, keeps }
import ./buying { Order }
import ./chalk { Start }
import ./cutting { StockTile }
import ./edges { Perimeter }
import ./floors { DeadEnd, Floor, is_floor }
import ./gaps { WideGap }
import ./pairing { times_cut }
import ./patterns { Pattern, is_tile }
import ./pieces { Piece }
import ./plans { Alignment, Plan, PlanError, Settings }
import ./rects { Rect }
import ./regions { cover, surrounds }
import ./search { is_asked_for, is_first_clash, sliver_penalty }
import ./tilings { Tiling, follows, times_laid }

pub data Job {
  settings: Settings,
  alignments: List<Alignment>,
  floor: Floor,
  dead_ends: List<DeadEnd>,
  perimeter: Perimeter,
  pattern: Pattern,
  grants: List<Grant>,  // One for each alignment.
  tiling: Tiling,
  wide_gaps: List<WideGap>,
  stock: List<StockTile>,  // The tiles that are cut.
  start: Start,
  order: Order,
}

pub fn work_out(plan: Plan) -> Job {
  claim if succeeds {
    result.settings == plan.settings
      and result.alignments == plan.alignments
      and result.floor.places == plan.places
  }

  // The floor, its wall gap and its pattern are the plan's own.
  claim if succeeds {
    every x: Int, y: Int {
      cover(result.floor.surface, x, y) == Int(is_floor(plan.places, x, y))
    }
  }

  claim if succeeds {
    every x: Int, y: Int {
      cover(result.floor.field, x, y)
        == Int(surrounds(result.floor.surface, x, y, plan.settings.gap))
    }
  }

  claim if succeeds { is_asked_for(result.pattern, plan.settings) }
  claim if succeeds { keeps(result.pattern, plan.alignments, plan.settings.gap) }

  // No position that the plan allows has a smaller penalty for slivers, at this floor's edges.
  claim if succeeds {
    result.perimeter.east_west == edges.find(result.floor, :east_west, plan.settings.gap)
      and result.perimeter.north_south == edges.find(result.floor, :north_south, plan.settings.gap)
  }

  claim if succeeds {
    every other: Pattern {
      if is_asked_for(other, plan.settings) and keeps(other, plan.alignments, plan.settings.gap) {
        sliver_penalty(result.pattern, result.perimeter, plan.settings.sliver)
          <= sliver_penalty(other, result.perimeter, plan.settings.sliver)
      }
    }
  }

  // If a line is refused, and it isn't a place's, then it's the first alignment that clashes.
  claim if fails PlanError(error) {
    error.line is none
      or (any place in plan.places { error.line == place.line })
      or (any i, alignment in plan.alignments {
        error.line == alignment.line and is_first_clash(i, plan.settings, plan.alignments)
      })
  }

  // One tile or piece lies on each point of the field that isn't joint, and nothing lies elsewhere.
  claim if succeeds { follows(result.tiling, result.pattern) }
  claim if succeeds {
    every x: Int, y: Int {
      times_laid(result.tiling, x, y)
        == Int(cover(result.floor.field, x, y) > 0 and is_tile(result.pattern, x, y))
    }
  }

  // No two overlap, and none is in a wall or under a cabinet, whatever the gap and the pattern.
  claim if succeeds {
    every x: Int, y: Int {
      times_laid(result.tiling, x, y) <= Int(is_floor(plan.places, x, y))
    }
  }

  // If any tile is whole, the starting lines cross at the corner of one.
  claim if succeeds and not result.tiling.whole.is_empty() {
    any tile in result.tiling.whole {
      (tile.west, tile.south) == (result.start.north_south.at, result.start.east_west.at)
    }
  }

  claim if succeeds {
    result.order == buying.order(
      result.tiling.whole.size + result.stock.size,
      plan.settings.spare,
      plan.settings.box,
    )
  }

  // Each piece is cut once, with the plan's blade, grain and oversize, from a tile that's paid for.
  claim if succeeds {
    every piece: Piece {
      times_cut(result.stock, piece) == result.tiling.pieces.count(each => each == piece)
    }
  }

  claim if succeeds {
    every tile in result.stock {
      tile.blade == plan.settings.blade
        and tile.grain == plan.settings.grain
        and tile.oversize == plan.settings.oversize
        and (tile.face.width(), tile.face.height()) == match result.pattern.heading {
          :east_west => (plan.settings.tile.length, plan.settings.tile.width)
          :north_south => (plan.settings.tile.width, plan.settings.tile.length)
        }
    }
  }

  claim if succeeds {
    every tile in result.stock { not tile.cuts.is_empty() }
  }

  claim if succeeds {
    result.order.boxes * plan.settings.box >= result.tiling.whole.size + result.stock.size
  }

  settings = plan.settings
  floor = floors.build(plan.places, settings.gap)
  perimeter = Perimeter {
    east_west: edges.find(floor, :east_west, settings.gap),
    north_south: edges.find(floor, :north_south, settings.gap),
  }

  pattern = search.best_position(settings, plan.alignments, perimeter).pattern
  tiling = tilings.lay(pattern, floor.field)
  if tiling.whole.is_empty() and tiling.pieces.is_empty() {
    fail PlanError { line: none, message: "the cabinets, gaps and joints leave no floor to tile" }
  }

  wide_gaps = gaps.widened(floor, pattern, settings.gap)
  face = pattern.turned(Rect.sized(0, 0, settings.tile.length, settings.tile.width))
  stock = pairing.pair(tiling.pieces, face, settings.blade, settings.grain, settings.oversize)
  start = chalk.start(floor, tiling)
  order = buying.order(tiling.whole.size + stock.size, settings.spare, settings.box)
  Job {
    settings,
    alignments: plan.alignments,
    floor,
    dead_ends: floor.dead_ends(),
    perimeter,
    pattern,
    grants: plan.alignments.map(each => alignments.grant(each.wish, pattern, settings.gap)),
    tiling,
    wide_gaps,
    stock,
    start,
    order,
  }
}
