// Repricing, splitting and adding. What's special about key 0 is in no_credit.tests.
import ./helpers/actions { Action }
import ./helpers/desk { Desk }
import ./helpers/samples { class_of }

test "repricing regrades earlier answers, and the one on the screen" {
  var desk = Desk.load(class_of(2))
  form = desk.press([:open, :tick(1), :confirm, :tick(1), :start_reprice])
  expect form.contains("It costs 1. This regrades 1 answer.")
  screen = desk.press([:fill_in("3")])
  expect screen.contains("Regraded 1 answer.") and screen.contains("Score 2/5")
  expect desk.scores(0) == [2, none]
}

test "a split brings back the answers that carried the deduction, before any new one" {
  var desk = Desk.load(class_of(12))
  _ = desk.press([:open, :tick(1), :tick(2), :confirm, :tick(2), :confirm, :tick(1), :confirm])
  _ = desk.press([:tick(1), :start_split])
  _ = desk.press([:clear_field, :fill_in("Hazy"), :fill_in("1"), :fill_in("")])
  screen = desk.press([:fill_in("Wrong"), :fill_in("4"), :fill_in("Start again.")])
  expect screen.contains("2 answers are waiting") and screen.contains("Answer 4 (new)")
  expect screen.contains("Score 5/5") and screen.contains("3 [ ]  -4 Wrong  Start again.")
  expect desk.scores(0)[..4] == [none, 3, none, none]

  first = desk.press([:tick(3), :confirm])
  expect first.contains("Answer 1 (second look)") and first.contains("This carried “Vague”")
  expect desk.press([:tick(1), :confirm]).contains("Answer 3 (second look)")
  expect desk.press([:tick(3), :confirm]).contains("Answer 5 (new)")
  expect desk.scores(0)[..4] == [2, 3, 1, 1]
}

test "a form refuses a mistake, and Esc leaves the rubric alone" {
  var desk = Desk.load(class_of(2))
  (mistake, problem) = each<(List<Action>, Str)>(
    ([:start_reprice, :fill_in("")], "whole number"),
    ([:reprice(-1)], "whole number"),
    ([:start_reprice, :fill_in("1.5")], "whole number"),
    ([:add("", 1)], "Name the fault."),
    ([:split_off(1, "vague", 1)], "its own fault"),
    ([:choose(0), :split_no_credit("no credit", 1)], "its own fault"),
  )

  _ = desk.press([:open, :tick(1)])
  expect desk.press(mistake).contains(problem)
  expect desk.press([:escape]).contains("Score 4/5") and desk.app().revision == 0
}
