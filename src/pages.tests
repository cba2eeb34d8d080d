// Reads a printed report.
import ./costs
import ./cut_list
import ./jobs { Job }
import ./rects { Rect }
import ./report

pub fn page_for(job: Job) -> Text {
  entries = cut_list.entries(job)
  report.text(job, entries, costs.compare(job, entries))
}

// The text between two phrases.
pub fn between(page: Str, before: Str, after: Str) -> Str {
  rest = page.cut_text(before).1 else panic("the report has no `{before}`")
  rest.cut_text(after).0
}

pub fn number(word: Str) -> Int { word.to_int() else panic("`{word}` isn't a number") }

// One number in the Slivers section, with its line's words for where it is, such as "along a wall".
pub data Listing { number: Int, place: Text }

pub fn slivers_listed(page: Str) -> List<Listing> {
  var found = List<Listing>()
  for line in between(page, "Slivers\n", "\n\n").lines() {
    numbers = line.cut_text(": no. ").1 else continue
    for word in numbers.trim_suffix(".").split_text(", ") {
      found.push(Listing { number: number(word), place: between(line, " mm, ", ":") })
    }
  }

  found
}

pub fn boxes_to_buy(page: Str) -> Int { number(between(page, "To buy\n  ", " box")) }

// The lines of Layout that follow its settings and areas.
pub fn layout_remarks(page: Str) -> List<Text> {
  between(page, "Layout\n", "\n\n").lines()[3..].map(line => "{line}")
}

// A row of the cut list, by its column headings.
pub type Row = Map<Text, Text>

const columns: List<Text> = [
  "No.", "Room", "Lay at", "Size", "Factory", "Tile", "From", "Mark at", "Turn", "Notes",
]

pub fn rows_of(page: Str) -> List<Row> {
  lines = between(page, "Cut list\n", "\n\n").lines()
  top = lines.find_where(line => line.contains("Lay at  ")) else return []
  starts = columns.map(name => lines[top].find_bytes(name) else panic("there's no {name} column"))
  lines[top + 1..].map(line => Map.of_pairs(List.filled_by(columns.size, i => {
    end = min(starts.get(i + 1) else line.size, line.size)
    (columns[i], "{line[min(starts[i], end)..end].trim()}")
  })))
}

// Two numbers, as in 600x300 or 5,-95.
pub fn pair(word: Str) -> (Int, Int) {
  numbers = word.replace("x", ",").split(',').map(part => number(part))
  (numbers[0], numbers[1])
}

pub fn rect_at(corner: Str, size: Str) -> Rect {
  ((west, south), (width, height)) = (pair(corner), pair(size))
  Rect.sized(west, south, width, height)
}

// The notes that start with this word, without it.
pub fn notes(row: Row, word: Str) -> List<Text> {
  row["Notes"].split_text("; ").filter_map(note => note.strip_prefix("{word} ").map(s => "{s}"))
}

// What's drawn on the uncut tile.
pub fn marked(row: Row) -> Rect {
  size = notes(row, "mark").first() else return rect_at(row["Mark at"], row["Size"])
  expect notes(row, "mark").size == 1 and row["Notes"].starts_with("mark ") and size != row["Size"]
  rect_at(row["Mark at"], size)
}
