import ./houses { House, between }

// The rectangles of a path such as M5 -20h10v15h-10z. A picture's y grows to the south.
fn rects_in(element: Str) -> List<Rect> {
  between(element, "d=\"M", "\"").split('M').map(part => {
    sizes = part.split_in(ascii_set(" hvz")).list()[..4].map(word => houses.number(word))
    Rect.sized(sizes[0], -sizes[1] - sizes[3], sizes[2], sizes[3])
  })
}

test "the drawing has each piece and its number where it's laid, and both lines" (house: House) {
  job = jobs.work_out(house.plan())
  entries = cut_list.entries(job)
  picture = svg(job, entries)
  elements = picture.lines()

  // The page, the floor, the field and the whole tiles are drawn first.
  expect job.tiling.whole.is_empty() or rects_in(elements[3]) == job.tiling.whole
  for entry in entries {
    shape = entry.cut.piece.shape
    expect rects_in(elements[3 + entry.number]) == shape

    text = elements.first_where(element => element.ends_with(">{entry.number}</text>"))
      else panic("every piece has a number")
    (x, y) =
      (houses.number(between(text, " x=\"", "\"")), houses.number(between(text, " y=\"", "\"")))
    expect regions.has(shape, x, -y)
  }

  expect picture.contains(" {-job.start.first.south}H")
  lines = elements.first_where(element => element.contains("H")) else panic("the lines are drawn")
  expect between(between(lines, "H", "V"), "M", " ") == "{job.start.first.west}"
}
