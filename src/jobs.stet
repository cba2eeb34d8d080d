// Works a plan through, from its rooms to the boxes to buy.
import ./buying { Order }
import ./chalk { Start }
import ./cutting { StockTile }
import ./edges
import ./floors { Floor }
import ./pairing { times_cut }
import ./patterns { Pattern }
import ./pieces { Tiling }
import ./plans { Plan, PlanError, Settings }
import ./rects { Rect }
import ./regions { cover, surrounds }
import ./search { Outline }

pub data Job {
  settings: Settings,
  floor: Floor,
  outline: Outline,
  pattern: Pattern,
  tiling: Tiling,
  stock: List<StockTile>,  // The tiles that are cut.
  start: Start,
  order: Order,
}

pub fn work_out(plan: Plan) -> Job {
  // The wall gap and the order follow the plan's own settings.
  claim if succeeds {
    every x: Int, y: Int {
      cover(result.floor.field, x, y)
        == Int(surrounds(result.floor.surface, x, y, plan.settings.gap))
    }
  }

  claim if succeeds {
    result.order == buying.order(
      result.tiling.whole.size + result.stock.size,
      plan.settings.spare,
      plan.settings.box,
    )
  }

  // Each piece is cut once, with the plan's blade and grain, from a tile that's paid for.
  claim if succeeds {
    every piece in result.tiling.pieces {
      times_cut(result.stock, piece) == result.tiling.pieces.count(each => each == piece)
    }
  }

  claim if succeeds {
    every tile in result.stock {
      tile.blade == plan.settings.blade
        and tile.grain == plan.settings.grain
        and (tile.face.width(), tile.face.height()) == match result.pattern.heading {
          :east_west => (plan.settings.tile.length, plan.settings.tile.width)
          :north_south => (plan.settings.tile.width, plan.settings.tile.length)
        }
    }
  }

  claim if succeeds {
    result.order.boxes * plan.settings.box >= result.tiling.whole.size + result.stock.size
  }

  settings = plan.settings
  floor = floors.build(plan.places, settings.gap)
  outline = Outline {
    east_west: edges.find(floor, :east_west, settings.gap),
    north_south: edges.find(floor, :north_south, settings.gap),
  }

  pattern = search.best_position(settings, outline).pattern
  tiling = pieces.lay(pattern, floor.field)
  if tiling.whole.is_empty() and tiling.pieces.is_empty() {
    fail PlanError { line: none, message: "the cabinets, gaps and joints leave no floor to tile" }
  }

  face = pattern.turned(Rect.sized(0, 0, settings.tile.length, settings.tile.width))
  stock = pairing.pair(tiling.pieces, face, settings.blade, settings.grain)
  start = chalk.start(floor, tiling)
  order = buying.order(tiling.whole.size + stock.size, settings.spare, settings.box)
  Job { settings, floor, outline, pattern, tiling, stock, start, order }
}
