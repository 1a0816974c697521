// Ticking, confirming and moving about.
import ./helpers/actions { Action, keys_of }
import ./helpers/desk { Desk }
import ./helpers/samples { class_of, exam_from, ice_exam }

test "the overview lists the questions and how far they've got" {
  var desk = Desk.load(class_of(2))
  screen = desk.screen()
  expect screen.contains("0 of 2 papers are fully marked.")
  expect screen.lines().any(line => line.contains("Q2  How fast?") and line.contains("0/2"))
}

test "the class is taken through one question, and then the next" {
  var desk = Desk.load(class_of(2))
  expect desk.press([:open, :tick(1), :confirm, :confirm]).contains("Q1 is finished.")
  expect desk.press([:open]).contains("How fast?")
  screen = desk.press([:tick(0), :confirm, :tick(1), :confirm])
  expect screen.contains("2 of 2 papers are fully marked.")
  expect desk.scores(0) == [4, 5] and desk.scores(1) == [0, 2]
}

// Ticks

test "single keys tick deductions, and Enter confirms them" {
  var desk = Desk.load(class_of(2))
  screen = desk.press([:open, :tick(1), :tick(2)])
  expect screen.contains("Score 2/5") and screen.contains("2 [x]  -2 No density  Mention density.")
  expect desk.scores(0) == [none, none]
  expect desk.press([:untick(1), :confirm]).contains("Answer 2 (new)")
  expect desk.scores(0) == [3, none]
  expect desk.press([:tick(9)]).contains("Score 5/5")
}

test "the arrows and Space tick a deduction too" {
  var desk = Desk.load(class_of(1))
  expect desk.press([:open, :down, :down, :space]).contains("Score 3/5")
}

test "new deductions get capital letters after 9, and the arrows reach those after Z" {
  var desk = Desk.load(class_of(1))
  _ = desk.press([:open])
  for id in 3..=36 { _ = desk.press([:add("Fault {id}", 1)]) }
  expect keys_of([:tick(10), :tick(35)]) == "AZ"
  expect desk.press([:space, :tick(10), :tick(35)]).contains("Score 2/5")
  expect desk.app().ticked == Set.of([10, 35, 36])
}

test "ticks aren't lost by leaving an answer" {
  var desk = Desk.load(class_of(2))
  leave = each(Action.right, :quit, :backspace)
  expect desk.press([:open, :tick(1), leave]).contains("Press Enter to keep")
  screen = desk.press([:escape])
  expect screen.contains("Answer 1 (new)") and screen.contains("Score 5/5")
  expect desk.press([:escape]).contains("fully marked") and not desk.has_quit
}

// Going back

test "an earlier answer can be marked again" {
  var desk = Desk.load(class_of(2))
  screen = desk.press([:open, :tick(1), :confirm, each(Action.left, :backspace)])
  expect screen.contains("Answer 1 (marked)") and screen.contains("Score 4/5")
  expect desk.press([:tick(2), :confirm]).contains("Answer 2 (new)") and desk.scores(0) == [2, none]
}

test "Backspace returns to a question that was just finished" {
  var desk = Desk.load(class_of(1))
  expect desk.press([:open, :tick(1), :confirm, :open, :backspace]).contains("Score 4/5")
}

// What doesn't fit on the screen

test "a long answer scrolls, and the next one starts at its top" {
  long = "top{"\nmore".repeat(20)}\nbottom"
  var desk = Desk.load(ice_exam([long, long]))
  expect not desk.press([:open]).contains("bottom")
  expect desk.press([:page_down, :page_down]).contains("bottom")
  expect desk.press([:confirm]).contains("top")
}

test "the screen shows four rows of a long prompt, and the sheet has all of it" {
  prompt = List.filled_by(60, at => "word{at.zero_pad(2)}").join(" ")
  var desk = Desk.load(exam_from("Q1 (4) {prompt}\n-2 Vague", "student,Q1\nAnn,a\nBo,b\n"))
  screen = desk.press([:open])
  rows = screen.lines().filter(line => line.contains("word"))
  expect rows.size == 4 and rows[3].trim().ends_with("word43 …")

  _ = desk.press([:confirm, :confirm, :write_feedback])
  expect desk.feedback()["01-ann.txt"].lines().has(prompt)
}

test "a long rubric leaves room for the answer on a short screen" {
  var desk = Desk.load(class_of(1))
  _ = desk.press([:open])
  _ = desk.press(List.filled(12, Action.add("More", 1)))
  desk.resize(80, 16)
  expect desk.screen().contains("ice #0.")
}

type Small = Int where 0 <= it <= 4

test "no keys on a screen of any size cause a panic" (keys: List<u8>, columns: u8, rows: Small) {
  set_time_limit(120s)
  var desk = Desk.load(class_of(3))
  _ = desk.screen()
  desk.resize(columns, 6 * rows)
  for key in keys { _ = desk.frame_after_any_key(key) }
}
