// A Session runs the view with no terminal.
import extra/tui
import ./answers_file
import ./queue { Queue }
import ./rubric_file

const rubric = """
  Q1 (5) Why does ice float?
  -1 Vague | Be exact.
  -2 No density | Mention density.
  Q2 (3) How fast?
  -1 Units
  """

type Desk { app: App, session: ui.Session }

fn Desk.new(class_size: Size) -> Desk {
  rows = List.filled_by(class_size, paper => "Pupil{paper},ice #{paper}.,speed #{paper}.\n")
  Desk.with_answers("student,Q1,Q2\n{rows.join("")}")
}

fn Desk.with_answers(answers: Str, seed: u32 = 7) -> Desk {
  loaded = answers_file.parse(answers, rubric_file.parse(rubric), seed) catch e {
    panic("{e.message}")
  }

  Desk { app: App.new(loaded.exam), session: ui.Session.new((80, 24)) }
}

// Types the keys, and returns the text on the screen.
fn Desk.press(edit self, keys: Str) -> Text { @draw(keys).text() }

fn Desk.draw(edit self, keys: Str) -> tui.Frame {
  @session.send_keys(keys, uses_alt: false)
  @session.render((edit provider) => with ui.View = edit provider { show(edit @app) })
}

const escape = "\x1b"
const left = "\x1b[D"
const right = "\x1b[C"
const down = "\x1b[B"
const backspace = "\x7f"

// The scores of one question, in the order in which its answers come up.
fn Desk.scores(self, number: Size) -> List<Int?> {
  part = @app.exam.questions[number]
  Queue.new(part, @app.exam.seed, number).order.map(paper => part.score(paper))
}

test "a blank answer starts with no credit" {
  var desk = Desk.with_answers("student,Q1,Q2\nAnn, ,x")
  expect desk.press("\r").contains("(blank)")
  _ = desk.press("\r")
  expect desk.scores(0) == [0]
}

test "splitting no credit doesn't give full marks to the blank answer on the screen" {
  var desk = Desk.with_answers("student,Q1,Q2\nAnn,,x\nBo,,x")
  expect desk.press("\rsHazy\r1\r\r").contains("0 [x]  -5 No credit")
  expect desk.press(right).contains("Answer 2 (new)")
}
