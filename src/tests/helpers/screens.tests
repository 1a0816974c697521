// Reads the text of a screen.

pub const mismatch_warning = "Some feedback doesn't match the marks. Press f to replace it."

// Joins the screen's words by single spaces, so that neither a table's columns nor a wrapped line
// come between them.
pub fn words_on(screen: Str) -> Text { screen.words().list().join(" ") }

pub const same_text_line = "Same text as an answer that you've marked."

// The keys of the deductions that are ticked, and whether the screen says that the text is
// repeated.
pub fn ticks_on(screen: Str) -> (List<Int>, Bool) {
  rows = screen.lines().filter(line => line.contains(" [x]"))
  keys = rows.map(row => row.cut_text(" [x]").0.last_bytes(1).to_int() else panic("{screen}"))
  (keys, screen.contains(same_text_line))
}

// How many files the screen says were removed.
pub fn removals_on(screen: Str) -> Int {
  (_, some(rest)) = words_on(screen).cut_text("Removed ") else return 0
  rest.cut(' ').0.to_int() else panic("{screen}")
}
