// Reads the text of a screen.

pub const wrong_feedback_warning = "Some feedback doesn't match the marks. Press f to replace it."

// Joins the screen's words by single spaces, so that neither a table's columns nor a wrapped line
// come between them.
pub fn words_on(screen: Str) -> Text { screen.words().list().join(" ") }
