// Reads a printed report.
import ./costs
import ./cut_list
import ./jobs { Job }
import ./report

pub fn page_for(job: Job) -> Text {
  entries = cut_list.entries(job)
  report.text(job, entries, costs.compare(job, entries))
}

// The text between two phrases.
pub fn between(page: Str, before: Str, after: Str) -> Str {
  rest = page.cut_text(before).1 else panic("the report has no `{before}`")
  rest.cut_text(after).0
}

pub fn number(word: Str) -> Int { word.to_int() else panic("`{word}` isn't a number") }
