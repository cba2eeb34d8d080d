import ./houses { House }
import ./jobs

test "every piece is listed once, after the piece whose offcut it uses" (house: House) {
  job = jobs.work_out(house.plan())
  list = entries(job)
  expect list.size == job.tiling.pieces.size
  expect job.tiling.pieces.all(piece => list.any(entry => entry.cut.piece == piece))
  expect list.count(entry => entry.offcut_of is none) == job.stock.size
  for index, entry in list {
    expect entry.number == index + 1
    expect entry.thinness.spots.any(spot => spot.kind is :sliver(_))
      == (entry.cut.piece.thinnest_across() < job.settings.sliver)

    earlier = entry.offcut_of else continue
    parent = list[earlier - 1]
    expect earlier < entry.number and parent.tile_number == entry.tile_number
    expect parent.cut.source.rect.holds(entry.cut.source.rect)
    expect list[earlier..index].all(other => not other.cut.source.rect.holds(entry.cut.source.rect))
    expect entry.cut.source.rect.holds(entry.cut.blank)
  }
}
