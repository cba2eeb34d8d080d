// How many boxes to buy.
import ./plans { BoxSize, Percent }

pub data Order { needed: Int, spares: Int, boxes: Int }

pub fn order(needed: Size, spare: Percent, box: BoxSize) -> Order {
  claim result.needed == needed

  // The spares are the share that was asked for, rounded up to a whole tile.
  claim (result.spares - 1) * 100 < needed * spare <= result.spares * 100

  // Nobody runs out, and one box fewer wouldn't do.
  claim result.boxes * box >= needed
  claim (result.boxes - 1) * box < needed + result.spares <= result.boxes * box

  spares = (needed * spare).ceil_div(100)
  Order { needed, spares, boxes: (needed + spares).ceil_div(box) }
}

expect order(80, 0, 8) == Order { needed: 80, spares: 0, boxes: 10 }
expect order(80, 10, 8) == Order { needed: 80, spares: 8, boxes: 11 }
expect order(81, 10, 8) == Order { needed: 81, spares: 9, boxes: 12 }
