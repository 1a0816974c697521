// Key 0, which is always "No credit", and the blank answers that open with it.
import /src/question { Deduction }
import ./helpers/actions { Action }
import ./helpers/desk { Desk }
import ./helpers/samples { ice_exam, older_exam, one_question }

type Small = Int where 0 <= it <= 4

test "a blank answer starts with no credit" {
  var desk = Desk.load(ice_exam([" "]))
  expect desk.press([:open]).contains("(blank)")
  _ = desk.press([:confirm])
  expect desk.scores(0) == [0]
}

// Changes to the rubric

test "no credit can't be repriced" {
  var desk = Desk.load(one_question(["", ""]))
  screen = desk.press([:open, :confirm, :start_reprice])
  expect screen.contains("can't be repriced") and not screen.contains("New cost")
  expect desk.saved_scores() == [0]
}

test "splitting no credit asks only for the other half, and leaves blank answers with nothing" {
  var desk = Desk.load(one_question(["", ""]))
  expect desk.press([:open, :confirm, :start_split]).count("Fault") == 1
  screen = desk.press([:fill_in("Off topic"), :fill_in("2"), :fill_in("")])
  for row in ["0 [x]  -4 No credit", "1 [ ]  -2 No density", "2 [ ]  -2 Off topic"] {
    expect screen.contains(row)
  }

  expect desk.press([:confirm]).contains("(second look)")
  expect desk.press([:confirm, :write_feedback]).contains("Wrote 2 sheets")
  expect desk.saved_scores() == [0, 0]
  expect desk.sheets().count(sheet => sheet.contains("0/4") and sheet.contains("No credit")) == 2
}

test "splitting no credit doesn't give full marks to the blank answer on the screen" {
  var desk = Desk.load(ice_exam(["", ""]))
  expect desk.press([:open, :split_no_credit("Hazy", 1)]).contains("0 [x]  -5 No credit")
  expect desk.press([:right]).contains("Answer 2 (new)")
}

test "a written answer that's sent back by a split of no credit opens with nothing ticked" {
  var desk = Desk.load(one_question(["one", "two"]))
  _ = desk.press([:open, :tick(0), :confirm, :tick(1), :confirm])
  screen = desk.press([:open, :choose(0), :split_no_credit("Off topic", 3)])
  expect screen.contains("1 answer is waiting")
  expect screen.contains("Answer 1 (second look)") and not screen.contains("[x]")
  expect desk.press([:tick(2), :confirm]).contains("Q1 is finished")
  expect desk.saved_scores() == [1, 2]
}

test "a blank answer that's sent back by any split opens with no credit, which can be unticked" {
  var desk = Desk.load(one_question([""]))
  _ = desk.press([:open, :untick(0), :tick(1), :confirm])
  expect desk.saved_scores() == [2]
  screen = desk.press([:open, :choose(1), :split("Vague", 1, "Wrong", 2)])
  expect screen.contains("(second look)") and screen.contains("0 [x]") and screen.count("[x]") == 1

  is_unticked = each(false, true)
  _ = desk.press(if is_unticked { [:untick(0), :confirm] } else { [:confirm] })
  expect desk.saved_scores() == [if is_unticked { 4 } else { 0 }]
}

// Confirms whatever comes up until the question is finished.
fn expect_enter_to_give_blanks_nothing(edit desk: Desk) {
  before = copy desk.app().question().answers
  while desk.app().question().waiting_count() > 0 {
    screen = desk.press([:open_or_confirm])
    if screen.contains("Consistency check") { _ = desk.press([:keep_first_mark]) }
  }

  after = desk.saved_exam().questions[0]
  for paper, answer in before {
    if answer.text.is_empty() and not answer.is_marked() { expect after.score(paper) == 0 }
  }
}

// Each mark is a deduction to tick in place of no credit.
type Marks = List<Small> where it.size <= 3
type RubricChanges = List<(Small, Small, Bool)> where it.size <= 4

test "however the rubric was changed, Enter alone gives a waiting blank answer no points" (
  marks: Marks,
  steps_back: Small,
  changes: RubricChanges,
) {
  set_time_limit(120s)
  var desk = Desk.load(one_question(["", "", "", ""]))
  _ = desk.press([:open])
  for id in marks {
    _ = desk.press(desk.app().ticked.keys().map(ticked => Action.untick(ticked)))
    _ = desk.press([:tick(id), :confirm])
  }

  _ = desk.press(List.filled(steps_back, Action.left))

  for (id, cost, is_split) in changes {
    form = desk.press([:choose(id), if is_split { :start_split } else { :start_reprice }])

    // This fills in whichever fields the form has.
    for at in 0..form.count("Fault") {
      _ = desk.press([:clear_field, :fill_in("Half {at}"), :fill_in("{cost}"), :fill_in("")])
    }

    if form.contains("New cost") { _ = desk.press([:fill_in("{cost}")]) }
    expect desk.app().form is none
  }

  expect_enter_to_give_blanks_nothing(edit desk)
}

// Older exams, which could have any fault and cost under key 0

test "an exam that was saved with key 0 changed keeps its scores, and has no credit again" {
  fault = each("Off topic", "No credit")
  var desk = Desk.load(older_exam(["one", ""], Deduction { fault, cost: 1 }, [Set.of([0, 1])]))
  screen = desk.press([:open])
  expect screen.contains("0 [x]  -4 No credit") and screen.contains("3 [ ]  -1 {fault}")
  expect desk.press([:confirm]).contains("Q1 is finished") and desk.saved_scores() == [0, 1]

  desk.reopen()
  expect desk.app().question().deductions.size == 4
  _ = desk.press([:open, :choose(3), :reprice(0)])
  expect desk.saved_scores() == [0, 2]
}

type OldMarks = List<[Bool; 3]> where it.size <= 4

test "whatever was saved under key 0, no score changes and Enter gives a waiting blank no points" (
  is_renamed: Bool,
  cost: u8,
  old_marks: OldMarks,
) {
  key_0 = Deduction { fault: if is_renamed { "Off topic" } else { "No credit" }, cost: cost % 7 }
  ids: List<Size> = [0, 1, 2]
  marks = old_marks.map(ticks => Set.of(ids.filter(id => ticks[id])))
  var desk = Desk.load(older_exam(["one", "", "two", "", ""], key_0, marks))
  expect_enter_to_give_blanks_nothing(edit desk)

  costs = [key_0.cost, 2, 1]
  part = desk.saved_exam().questions[0]
  for paper, carried in marks {
    expect part.score(paper) == max(4 - carried.keys().sum(id => costs[id]), 0)
  }
}
