import ./houses { House }
import ./jobs

// The text between two phrases.
fn between(page: Str, before: Str, after: Str) -> Str {
  rest = page.cut_text(before).1 else panic("the report has no `{before}`")
  rest.cut_text(after).0
}

fn number(word: Str) -> Int { word.to_int() else panic("`{word}` isn't a number") }

test "following the report's words puts every tile where it was planned" (house: House) {
  job = jobs.work_out(house.plan())
  if job.tiling.whole.is_empty() { return }

  page = text(job, cut_list.entries(job))
  (x, y) = (number(between(page, "at x = ", ".")), number(between(page, "at y = ", ".")))
  shifts: List<Int> = if house.stagger == :straight {
    [0]
  } else {
    between(page, "rows start ", " mm").split_text(", ").map(word => number(word))
  }

  size = job.settings.tile
  for tile in job.tiling.whole + job.tiling.pieces.map(piece => piece.tile) {
    (along, across) = if page.contains("rows that run east-west") {
      (tile.west - x, tile.south - y)
    } else {
      (tile.south - y, tile.west - x)
    }

    expect across % (size.width + house.joint) == 0
    row = across / (size.width + house.joint)
    expect (along - shifts[row.floor_mod(shifts.size)]) % (size.length + house.joint) == 0
  }
}
