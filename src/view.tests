// A Session runs the view with no terminal.
import ./answers_file
import ./rubric_file

const rubric = """
  Q1 (5) Why does ice float?
  -1 Vague | Be exact.
  -2 No density | Mention density.
  Q2 (3) How fast?
  -1 Units
  """

type Desk { app: App, session: ui.Session }

fn Desk.new(class_size: Size) -> Desk {
  rows = List.filled_by(class_size, paper => "Pupil{paper},ice #{paper}.,speed #{paper}.\n")
  Desk.with_answers("student,Q1,Q2\n{rows.join("")}")
}

fn Desk.with_answers(answers: Str) -> Desk {
  loaded = answers_file.parse(answers, rubric_file.parse(rubric), 7) catch e {
    panic("{e.message}")
  }

  Desk { app: App.new(loaded.exam), session: ui.Session.new((80, 24)) }
}

// Types the keys, and returns the text on the screen.
fn Desk.press(edit self, keys: Str) -> Text {
  @session.send_keys(keys, uses_alt: false)
  @session.render((edit provider) => with ui.View = edit provider { show(edit @app) }).text()
}

test "the overview lists the questions and how far they've got" {
  var desk = Desk.new(2)
  screen = desk.press("")
  expect screen.contains("0 of 2 papers are fully marked.")
  expect screen.lines().any(line => line.contains("Q2  How fast?") and line.contains("0/2"))
}
