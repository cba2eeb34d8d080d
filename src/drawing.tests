import ./houses { House, Few, with_oversize }
import ./pages { between }
import ./reading

// The rectangles of a path such as M5 -20h10v15h-10z. A picture's y grows to the south.
fn rects_in(element: Str) -> List<Rect> {
  between(element, "d=\"M", "\"").split('M').map(part => {
    sizes = part.split_in(ascii_set(" hvz")).list()[..4].map(word => pages.number(word))
    Rect.sized(sizes[0], -sizes[1] - sizes[3], sizes[2], sizes[3])
  })
}

test "the drawing has each piece and its number where it's laid, and both lines" (
  house: House,
  oversize: Few,
) {
  job = jobs.work_out(with_oversize(house.plan(), oversize))
  entries = cut_list.entries(job)
  picture = svg(job, entries)
  elements = picture.lines()

  // The page, the floor, the field and the whole tiles are drawn first.
  expect job.tiling.whole.is_empty() or rects_in(elements[3]) == job.tiling.whole
  for entry in entries {
    shape = entry.cut.piece.shape
    expect rects_in(elements[3 + entry.number]) == shape

    text = elements.first_where(element => element.ends_with(">{entry.number}</text>"))
      else panic("every piece has a number")
    (x, y) =
      (pages.number(between(text, " x=\"", "\"")), pages.number(between(text, " y=\"", "\"")))
    expect regions.has(shape, x, -y)
  }

  expect picture.contains(" {-job.start.first.south}H")
  lines = elements.first_where(element => element.contains("H")) else panic("the lines are drawn")
  expect between(between(lines, "H", "V"), "M", " ") == "{job.start.first.west}"
}

test "a piece is painted as a sliver just when its neck is listed" {
  (limit, color) = each((15, Paint.sliver.color), (14, Paint.new_tile.color))
  job = jobs.work_out(reading.read_plan("""
    tile 600x600
    joint 3
    box 4
    sliver {limit}
    room a 0,0 1213x1213
    cabinet p 0,910 890x303
    cabinet q 910,0 303x890
    """))
  entries = cut_list.entries(job)
  expect entries[2].cut.piece.neck() == 14
  expect svg(job, entries).contains(filled(entries[2].cut.piece.shape, color).text())
}
