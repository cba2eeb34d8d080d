// Reads a printed report.
import ./costs
import ./cut_list
import ./jobs { Job }
import ./report

pub fn page_for(job: Job) -> Text {
  entries = cut_list.entries(job)
  report.text(job, entries, costs.compare(job, entries))
}

// The text between two phrases.
pub fn between(page: Str, before: Str, after: Str) -> Str {
  rest = page.cut_text(before).1 else panic("the report has no `{before}`")
  rest.cut_text(after).0
}

pub fn number(word: Str) -> Int { word.to_int() else panic("`{word}` isn't a number") }

// One number in the Slivers section, with its line's words for where it is, such as "along a wall".
pub data Listing { number: Int, place: Text }

pub fn slivers_listed(page: Str) -> List<Listing> {
  var found = List<Listing>()
  for line in between(page, "Slivers\n", "\n\n").lines() {
    numbers = line.cut_text(": no. ").1 else continue
    for word in numbers.trim_suffix(".").split_text(", ") {
      found.push(Listing { number: number(word), place: between(line, " mm, ", ":") })
    }
  }

  found
}

pub fn boxes_to_buy(page: Str) -> Int { number(between(page, "To buy\n  ", " box")) }

// The lines of Layout that follow its settings and areas.
pub fn layout_remarks(page: Str) -> List<Text> {
  between(page, "Layout\n", "\n\n").lines()[3..].map(line => "{line}")
}
