// A Session runs the view with no terminal.
import extra/tui
import ./answers_file
import ./queue { Queue }
import ./rubric_file

const rubric = """
  Q1 (5) Why does ice float?
  -1 Vague | Be exact.
  -2 No density | Mention density.
  Q2 (3) How fast?
  -1 Units
  """

type Desk { app: App, session: ui.Session }

fn Desk.new(class_size: Size) -> Desk {
  rows = List.filled_by(class_size, paper => "Pupil{paper},ice #{paper}.,speed #{paper}.\n")
  Desk.with_answers("student,Q1,Q2\n{rows.join("")}")
}

fn Desk.with_answers(answers: Str, seed: u32 = 7) -> Desk {
  loaded = answers_file.parse(answers, rubric_file.parse(rubric), seed) catch e {
    panic("{e.message}")
  }

  Desk { app: App.new(loaded.exam), session: ui.Session.new((80, 24)) }
}

// Types the keys, and returns the text on the screen.
fn Desk.press(edit self, keys: Str) -> Text { @draw(keys).text() }

fn Desk.draw(edit self, keys: Str) -> tui.Frame {
  @session.send_keys(keys, uses_alt: false)
  @session.render((edit provider) => with ui.View = edit provider { show(edit @app) })
}

const escape = "\x1b"
const left = "\x1b[D"
const right = "\x1b[C"
const down = "\x1b[B"
const backspace = "\x7f"

// The scores of one question, in the order in which its answers come up.
fn Desk.scores(self, number: Size) -> List<Int?> {
  part = @app.exam.questions[number]
  Queue.new(part, @app.exam.seed, number).order.map(paper => part.score(paper))
}

test "a blank answer starts with no credit" {
  var desk = Desk.with_answers("student,Q1,Q2\nAnn, ,x")
  expect desk.press("\r").contains("(blank)")
  _ = desk.press("\r")
  expect desk.scores(0) == [0]
}

// Splits the selected deduction into Hazy, which costs 1, and Wrong, which costs 4.
const split_keys = "s\x15Hazy\r1\r\rWrong\r4\rStart again.\r"

test "splitting no credit doesn't give full marks to the blank answer on the screen" {
  var desk = Desk.with_answers("student,Q1,Q2\nAnn,,x\nBo,,x")
  expect desk.press("\rsHazy\r1\r\r").contains("0 [x]  -5 No credit")
  expect desk.press(right).contains("Answer 2 (new)")
}

fn desk_with_texts(texts: [Text], seed: u32) -> Desk {
  rows = List.filled_by(texts.size, paper => "Pupil{paper},\"{texts[paper]}\",x\n")
  Desk.with_answers("student,Q1,Q2\n{rows.join("")}", seed)
}

// Repeated answers

const same_text_line = "Same text as an answer that you've marked."

// Types the keys, and returns what's ticked and whether the screen says that the text is repeated.
fn Desk.ticks_after(edit self, keys: Str) -> (List<Size>, Bool) {
  has_line = @press(keys).contains(same_text_line)
  (@app.ticked.keys().sorted(), has_line)
}

test "copied ticks outlast a change to the rubric that sends nothing back, and can still be left" {
  var desk = desk_with_texts(["ice", "ice"], 7)
  change = each("", "11r3\r", "nMore\r1\r\r", "22{split_keys}", "00sHazy\r1\r\r")
  expect desk.ticks_after("\r1\r{change}") == ([1], true)
  expect desk.press(each(left, backspace)).contains("Answer 1 (marked)")
  expect desk.scores(0)[1] is none
}

test "the ticks that a split leaves of a copied mark are unconfirmed, and Esc drops them" {
  var desk = desk_with_texts(["ice", "ice"], 7)
  expect desk.ticks_after("\r12\r11{split_keys}") == ([2], false)
  expect desk.press(each(left, "q", backspace)).contains("Press Enter to keep")
  expect desk.ticks_after(escape) == ([], false)
}

test "a split that leaves the marks agreeing copies nothing until the answer is opened again" {
  // The first answer's check comes before the third.
  var desk = desk_with_texts(["ice", "ice", "ice"], 7)
  expect desk.press("\r1\r12\r1\r").contains("the same both times")
  expect desk.ticks_after("11{split_keys}") == ([], false)
  expect desk.ticks_after("0{escape}") == ([], false)
  expect desk.ticks_after("{left}{right}") == ([2], true)
}

test "a blank answer gets no points from one that was given some" {
  var desk = desk_with_texts(["", ""], 7)
  is_vague = each(false, true)
  expect desk.ticks_after(if is_vague { "\r01\r" } else { "\r0\r" })
    == (if is_vague { [0, 1] } else { [0] }, true)
  _ = desk.press("\r")
  expect desk.scores(0) == [if is_vague { 4 } else { 5 }, 0]
}

test "a blank answer keeps no credit when the one that it copied that from is sent back" {
  var desk = desk_with_texts(["", ""], 7)
  expect desk.ticks_after("\r\r") == ([0], true)
  expect desk.ticks_after("sHazy\r1\r\r") == ([0], false)
}
