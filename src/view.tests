// A Session runs the view with no terminal.
import extra/tui
import ./answers_file
import ./queue { Queue }
import ./rubric_file

const rubric = """
  Q1 (5) Why does ice float?
  -1 Vague | Be exact.
  -2 No density | Mention density.
  Q2 (3) How fast?
  -1 Units
  """

type Desk { app: App, session: ui.Session }

fn Desk.new(class_size: Size) -> Desk {
  rows = List.filled_by(class_size, paper => "Pupil{paper},ice #{paper}.,speed #{paper}.\n")
  Desk.with_answers("student,Q1,Q2\n{rows.join("")}")
}

fn Desk.with_answers(answers: Str, seed: u32 = 7) -> Desk {
  loaded = answers_file.parse(answers, rubric_file.parse(rubric), seed) catch e {
    panic("{e.message}")
  }

  Desk { app: App.new(loaded.exam), session: ui.Session.new((80, 24)) }
}

// Types the keys, and returns the text on the screen.
fn Desk.press(edit self, keys: Str) -> Text { @draw(keys).text() }

fn Desk.draw(edit self, keys: Str) -> tui.Frame {
  @session.send_keys(keys, uses_alt: false)
  @session.render((edit provider) => with ui.View = edit provider { show(edit @app) })
}

const escape = "\x1b"
const left = "\x1b[D"
const right = "\x1b[C"
const down = "\x1b[B"
const backspace = "\x7f"

// The scores of one question, in the order in which its answers come up.
fn Desk.scores(self, number: Size) -> List<Int?> {
  part = @app.exam.questions[number]
  Queue.new(part, @app.exam.seed, number).order.map(paper => part.score(paper))
}

test "a blank answer starts with no credit" {
  var desk = Desk.with_answers("student,Q1,Q2\nAnn, ,x")
  expect desk.press("\r").contains("(blank)")
  _ = desk.press("\r")
  expect desk.scores(0) == [0]
}

// In a class of three, the first answer returns as a check before the third.
fn at_check() -> Desk {
  var desk = Desk.new(3)
  _ = desk.press("\r1\r2\r")
  desk
}

fn Desk.text_at(self, position: Size) -> Text {
  part = @app.exam.questions[0]
  part.answers[Queue.new(part, @app.exam.seed, 0).order[position]].text
}

test "a check looks exactly like the new answer that it stands in for" {
  var desk = at_check()
  keys = each("", "2", "{left}{right}", "{escape}\r")
  check = desk.press(keys)
  expect check.contains(desk.text_at(0))

  // This desk has already had its check, and is otherwise in the same state.
  var other = at_check()
  _ = other.press("1\r")
  expect other.press("x{keys}") == check.replace(desk.text_at(0), desk.text_at(2))
}

test "a check that agrees is counted, and the queue goes on" {
  var desk = at_check()
  screen = desk.press("1\r")
  expect screen.contains("the same both times") and screen.contains(desk.text_at(2))
  expect desk.press("\r").contains("1/1") and desk.scores(0) == [4, 3, 5]
}

test "a check that differs changes the mark only if the teacher chooses that" {
  var desk = at_check()
  screen = desk.press("2\r\r1\r")
  expect screen.contains("First: 4/5") and screen.contains("Second: 3/5")
  expect screen.contains(desk.text_at(0)) and desk.scores(0) == [4, 3, none]

  (key, score) = each(("k", 4), ("u", 3))
  expect desk.press(key).contains(desk.text_at(2))
  expect desk.press("\r").contains("0/1") and desk.scores(0) == [score, 3, 5]
}

test "Backspace after a check returns to the answer that was checked" {
  var desk = at_check()
  expect desk.press("1\r{backspace}").contains("Answer 1 (marked)")
}

// Splits the selected deduction into Hazy, which costs 1, and Wrong, which costs 4.
const split_keys = "s\x15Hazy\r1\r\rWrong\r4\rStart again.\r"

test "splitting no credit doesn't give full marks to the blank answer on the screen" {
  var desk = Desk.with_answers("student,Q1,Q2\nAnn,,x\nBo,,x")
  expect desk.press("\rsHazy\r1\r\r").contains("0 [x]  -5 No credit")
  expect desk.press(right).contains("Answer 2 (new)")
}

test "a check whose answer is sent back becomes that answer's second look" {
  var desk = at_check()
  screen = desk.press("1{split_keys}")
  expect screen.contains("Answer 1 (second look)") and screen.contains(desk.text_at(0))
}

test "a check that a split has shown up doesn't come back, and isn't counted" {
  var desk = Desk.new(3)
  expect desk.press("\r1\r\r").contains(desk.text_at(0))
  expect desk.press("11{split_keys}").contains("(second look)")
  screen = desk.press("\r")
  expect screen.contains("Answer 3 (new)") and screen.contains(desk.text_at(2))

  overview = desk.press("\r")
  expect overview.contains("Q1 is finished.")
  expect overview.lines().any(line => line.words().list().join(" ").contains("3/3 0 - "))
}

// What a teacher might do to find out whether an answer is a check, short of confirming it.
table Probe   | keys: Str {
  tick        | "1"
  no_credit   | "0"
  space       | "\x1b[B "
  scroll      | "\x1b[6~"
  reprice     | "11r3\r"
  try_reprice | "00r"
  add         | "nMore\r1\r\r"
  split       | "22s\x15Hazy\r1\r\rWrong\r4\r\r"
  try_split   | "11s\x1b"
  quit        | "q"
}

type ClassSize = Int where 3 <= it <= 35
type Probes = List<Probe> where it.size <= 5

fn desk_with_texts(texts: [Text], seed: u32) -> Desk {
  rows = List.filled_by(texts.size, paper => "Pupil{paper},\"{texts[paper]}\",x\n")
  Desk.with_answers("student,Q1,Q2\n{rows.join("")}", seed)
}

// Marks a class, and compares each check with a twin class that has no checks, in which someone
// really did write that text at that position.
fn expect_checks_to_look_new(size: Size, seed: u32, probes: [Probe]) {
  texts = List.filled_by(size, paper => "ice #{paper}.{"\nmore".repeat(paper % 2 * 20)}")
  var desk = desk_with_texts(texts, seed), check_count = 0
  order = Queue.new(desk.app.question(), seed, 0).order
  var typed = "\r", typed_in_twin = "\r"
  var screen = desk.press(typed)

  for position, paper in order {
    shown = order.first_where(other => screen.contains("ice #{other}.")) else panic("{screen}")
    if shown != paper {
      // Only an early answer that isn't blank can be a check.
      var twin_texts = copy texts
      for early in order[..size / 3] { twin_texts[early] = "" }
      twin_texts[paper] = texts[shown]

      var real = desk_with_texts(texts, seed), twin = desk_with_texts(twin_texts, seed)
      expect real.draw(typed).runs() == twin.draw(typed_in_twin).runs()

      // The overview counts the checks that are over, so it's only the same before the first.
      overviews = (real.draw(escape).runs(), twin.draw(escape).runs())
      if check_count == 0 { expect overviews.0 == overviews.1 }
      for keys in ["\r", left, right, backspace, right] {
        expect real.draw(keys).runs() == twin.draw(keys).runs()
      }

      for probe in probes {
        expect real.draw(probe.keys).runs() == twin.draw(probe.keys).runs()
      }

      check_count += 1
      typed += "{keys_for(shown)}\r"
      expect desk.press("{keys_for(shown)}\r").contains("the same both times")
    }

    typed += "{keys_for(paper)}\r"
    if position < size / 3 { typed_in_twin += keys_to_clear_blank(order[..position]) }
    typed_in_twin += "{keys_for(paper)}\r"
    screen = desk.press("{keys_for(paper)}\r")
  }

  expect check_count == size.ceil_div(30)
}

// Nobody carries deduction 2, since splitting one that a check's answer carries does show it up.
fn keys_for(paper: Size) -> Str { ["1", "01", "11"][paper % 3] }

// A blank answer opens with key 0, and with the ticks of the earlier blanks if those agree.
fn keys_to_clear_blank(earlier: [Size]) -> Str {
  marks = Set.of(earlier.map(paper => Text(keys_for(paper))))
  if marks.size == 1 and not marks.has("11") { "01" } else { "0" }
}

test "in any class, a check is drawn just as a new answer with its text would be" (
  size: ClassSize,
  seed: u32,
  probes: Probes,
) {
  set_time_limit(120s)
  expect_checks_to_look_new(size, seed, probes)
}

test "all three checks in a class of ninety are drawn as new answers" {
  set_time_limit(120s)
  expect_checks_to_look_new(90, 7, Probe.all)
}

type LargeClassSize = Int where 3 <= it <= 70

// At each check, the teacher either confirms it or splits a deduction that every answer carries.
test "a split leaves out just the check that it shows up, and the others come as before" (
  size: LargeClassSize,
  seed: u32,
  is_split: [Bool; 3],
) {
  set_time_limit(120s)
  var desk = desk_with_texts(List.filled_by(size, paper => "ice #{paper}."), seed)
  var confirmed = Set<Text>(), checked = List<Text>(), agreed = 0
  var screen = desk.press("\r")

  while not screen.contains("Q1 is finished.") {
    text = desk.app.answer().text
    if confirmed.add(text) or screen.contains("(second look)") {
      screen = desk.press("1\r")
      continue
    }

    expect not checked.has(text)
    if is_split[checked.size] {
      screen = desk.press("11{split_keys}")
    } else {
      screen = desk.press("1\r")
      agreed += 1
    }

    checked.push(text)
  }

  expect checked.size == size.ceil_div(30)
  tally = if agreed == 0 { "-" } else { "{agreed}/{agreed}" }
  expect overview_cell(desk.app.exam.questions[0], 3) == tally
}

// Repeated answers

const same_text_line = "Same text as an answer that you've marked."

// Types the keys, and returns what's ticked and whether the screen says that the text is repeated.
fn Desk.ticks_after(edit self, keys: Str) -> (List<Size>, Bool) {
  has_line = @press(keys).contains(same_text_line)
  (@app.ticked.keys().sorted(), has_line)
}

test "copied ticks outlast a change to the rubric that sends nothing back, and can still be left" {
  var desk = desk_with_texts(["ice", "ice"], 7)
  change = each("", "11r3\r", "nMore\r1\r\r", "22{split_keys}", "00sHazy\r1\r\r")
  expect desk.ticks_after("\r1\r{change}") == ([1], true)
  expect desk.press(each(left, backspace)).contains("Answer 1 (marked)")
  expect desk.scores(0)[1] is none
}

test "the ticks that a split leaves of a copied mark are unconfirmed, and Esc drops them" {
  var desk = desk_with_texts(["ice", "ice"], 7)
  expect desk.ticks_after("\r12\r11{split_keys}") == ([2], false)
  expect desk.press(each(left, "q", backspace)).contains("Press Enter to keep")
  expect desk.ticks_after(escape) == ([], false)
}

test "a split that leaves the marks agreeing copies nothing until the answer is opened again" {
  // The first answer's check comes before the third.
  var desk = desk_with_texts(["ice", "ice", "ice"], 7)
  expect desk.press("\r1\r12\r1\r").contains("the same both times")
  expect desk.ticks_after("11{split_keys}") == ([], false)
  expect desk.ticks_after("0{escape}") == ([], false)
  expect desk.ticks_after("{left}{right}") == ([2], true)
}

test "a check of a repeated text is drawn just as the next answer with that text is" (
  is_vague: [Bool; 2],
  probes: Probes,
) {
  set_time_limit(120s)
  agrees = is_vague[0] == is_vague[1]
  typed = "\r{if is_vague[0] { "1" } else { "" }}\r{if agrees { "" } else { "1" }}\r"
  var real = desk_with_texts(["ice", "ice", "ice"], 7)
  expect real.ticks_after(typed) == (if agrees and is_vague[0] { [1] } else { [] }, agrees)

  // This desk has already had its check, and is otherwise in the same state.
  var twin = desk_with_texts(["ice", "ice", "ice"], 7)
  _ = twin.press("{typed}\rk")
  expect overview_cell(real.app.question(), 3) == "-"
  expect overview_cell(twin.app.question(), 3).ends_with("/1")
  for keys in ["", left, right] { expect real.draw(keys).runs() == twin.draw(keys).runs() }
  for probe in probes {
    expect real.draw(probe.keys).runs() == twin.draw(probe.keys).runs()
  }
}

test "a check never copies its own mark alone" {
  var desk = at_check()
  expect desk.ticks_after("") == ([], false) and desk.app.answer().text == desk.text_at(0)
}

test "a check whose copied ticks are changed is compared, and the choice decides what's copied" {
  var desk = desk_with_texts(["ice", "ice", "ice"], 7)
  screen = desk.press("\r1\r\r2\r")
  expect screen.contains("Second: 2/5") and not screen.contains(same_text_line)
  if each(false, true) {
    expect desk.ticks_after("k") == ([1], true) and desk.scores(0) == [4, 4, none]
  } else {
    expect desk.ticks_after("u") == ([], false) and desk.scores(0) == [2, 4, none]
  }
}

test "a blank answer gets no points from one that was given some" {
  var desk = desk_with_texts(["", ""], 7)
  is_vague = each(false, true)
  expect desk.ticks_after(if is_vague { "\r01\r" } else { "\r0\r" })
    == (if is_vague { [0, 1] } else { [0] }, true)
  _ = desk.press("\r")
  expect desk.scores(0) == [if is_vague { 4 } else { 5 }, 0]
}

test "a blank answer keeps no credit when the one that it copied that from is sent back" {
  var desk = desk_with_texts(["", ""], 7)
  expect desk.ticks_after("\r\r") == ([0], true)
  expect desk.ticks_after("sHazy\r1\r\r") == ([0], false)
}
