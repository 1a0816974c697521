// Ticks that are copied from a marked answer with the same text. How a check copies them is in
// checks.tests.
import server/scenarios
import ./helpers/actions { Action }
import ./helpers/desk { Desk }
import ./helpers/machine {
  Window, expect_success, load_and_open, open_exam, totals_on_sheets, update_command, with_files,
  write_late,
}
import ./helpers/samples { ice_exam }
import ./helpers/screens { same_text_line, ticks_on }

const rubric = "Q1 (4) Why?\n-2 No density\n-1 Says lighter\n"
const both_lighter = "student,Q1\nAnn,It is lighter\nBo,It is lighter\n"

fn expect_answer(screen: Str, title: Str, ticks: [Int], has_line: Bool) {
  (ticked, is_repeated) = ticks_on(screen)
  expect screen.contains(title) and ticked == ticks and is_repeated == has_line
}

// Gives the first of two alike answers keys 1 and 2, and ends on the second.
fn reach_repeated_answer() -> Window {
  window = load_and_open()
  expect_answer(window.press([:open]), "Answer 1 (new)", [], has_line: false)
  screen = window.press([:tick(1), :tick(2), :confirm])
  expect_answer(screen, "Answer 2 (new)", [1, 2], has_line: true)
  window
}

// What's copied

test "a repeated answer opens with the earlier ticks, which count once they're confirmed"
    with scenarios {
  with_files(rubric, both_lighter, () => {
    window = reach_repeated_answer()
    screen = window.screen()
    expect screen.contains("Score 1/4") and screen.contains("1/2 marked")
    expect screen.count(" 1 so far") == 2
    expect screen.cut_text("It is lighter").1 is some(below) and below.contains(same_text_line)
    window.press_and_see([:confirm, :write_feedback], "Wrote 2 sheets")
    expect totals_on_sheets() == ["Total: 1/4", "Total: 1/4"]
  })
}

test "copied ticks can be left waiting, or changed, and Esc puts them back" with scenarios {
  with_files(rubric, both_lighter, () => {
    first = reach_repeated_answer()
    first.press_and_see([:escape], "1 of 2 papers")
    first.press_and_see([:write_feedback], "Withheld: 1.")
    first.quit()

    window = open_exam()
    expect_answer(window.press([:open]), "Answer 2 (new)", [1, 2], has_line: true)
    window.press_and_see([:untick(2), :quit], "Press Enter to keep")
    expect_answer(window.press([:escape]), "Answer 2 (new)", [1, 2], has_line: true)
    window.press_and_see([:untick(2), :confirm], "Q1 is finished")
    window.press_and_see([:open], "Score 1/4")
    window.press_and_see([:right], "Score 2/4")
  })
}

test "a mark with no deductions is copied too, and so is the one that replaces it" with scenarios {
  with_files(rubric, both_lighter, () => {
    window = load_and_open()
    expect_answer(window.press([:open, :confirm]), "Answer 2 (new)", [], has_line: true)
    expect window.screen().contains("Score 4/4")
    screen = window.press([:backspace, :tick(0), :confirm])
    expect_answer(screen, "Answer 2 (new)", [0], has_line: true)
    expect screen.contains("Score 0/4")
  })
}

test "an answer that's replaced or filled in copies like any other, at today's prices"
    with scenarios {
  (bo_answer, bo_mark) =
    each<(Str, List<Action>)>(("It is", [:tick(0), :confirm]), ("", [:confirm]))
  with_files(rubric, "student,Q1\nAnn,It is lighter\nBo,{bo_answer}\n", () => {
    first = load_and_open()
    var screen = first.press([:open])
    for _ in 0..2 {
      is_anns = screen.contains("It is lighter")
      screen = first.press(if is_anns { [:tick(1), :tick(2), :confirm] } else { bo_mark })
    }

    first.press_and_see([:open, :choose(1), :reprice(1)], "Regraded 1 answer.")
    first.quit()
    write_late("student,Q1\nBo,It is lighter\n")
    expect_success("{update_command} --replace")

    window = open_exam()
    expect window.screen().contains("1 of 2 papers")
    expect_answer(window.press([:open]), "(new)", [1, 2], has_line: true)
    expect window.screen().contains("Score 2/4")
    window.press_and_see([:confirm, :write_feedback], "Wrote 2 sheets")
    expect totals_on_sheets() == ["Total: 2/4", "Total: 2/4"]
  })
}

// What isn't

test "nothing is copied while the marks of that text differ" with scenarios {
  with_files(rubric, both_lighter, () => {
    first = reach_repeated_answer()
    first.press_and_see([:untick(2), :confirm], "Q1 is finished")
    first.quit()
    write_late("student,Q1\nCy,  It is lighter \n")
    expect_success(update_command)

    window = open_exam()
    expect_answer(window.press([:open]), "Answer 3 (new)", [], has_line: false)
    expect_answer(window.press([:left]), "Answer 2 (marked)", [1], has_line: false)
    expect_answer(window.press([:tick(2), :confirm]), "Answer 3 (new)", [1, 2], has_line: true)
  })
}

test "nothing is copied from text in another case, or from another question" with scenarios {
  answers = "student,Q1,Q2\nAnn,It is lighter,It is lighter\nBo,it is lighter,Air\n"
  with_files(rubric + rubric.replace("Q1", "Q2"), answers, () => {
    window = load_and_open()
    for name in ["Q1", "Q2"] {
      expect_answer(window.press([:open]), "Answer 1 (new)", [], has_line: false)
      expect_answer(window.press([:tick(1), :confirm]), "Answer 2 (new)", [], has_line: false)
      window.press_and_see([:tick(1), :confirm], "{name} is finished")
    }
  })
}

// A change to the rubric while copied ticks are on the screen

const split = Action.split("Hazy", 1, "Wrong", 4)

test "copied ticks outlast a change to the rubric that sends nothing back, and can still be left" {
  var desk = Desk.load(ice_exam(["ice", "ice"]))
  change = each<List<Action>>(
    [],
    [:choose(1), :reprice(3)],
    [:add("More", 1)],
    [:choose(2), split],
    [:choose(0), :split_no_credit("Hazy", 1)],
  )

  _ = desk.press([:open, :tick(1), :confirm])
  expect ticks_on(desk.press(change)) == ([1], true)
  expect desk.press([each(Action.left, :backspace)]).contains("Answer 1 (marked)")
  expect desk.scores(0)[1] is none
}

test "a split that sends back the copied answer takes away the line and that one tick"
    with scenarios {
  with_files(rubric, both_lighter, () => {
    window = reach_repeated_answer()
    screen = window.press([:choose(1), :split("Vague", 1, "Wrong", 2)])
    expect_answer(screen, "Answer 2 (new)", [2], has_line: false)
    window.press_and_see([:tick(3)], "Score 1/4")
    expect_answer(window.press([:confirm]), "Answer 1 (second look)", [2], has_line: false)
    window.press_and_see([:confirm, :write_feedback], "Wrote 2 sheets")
    expect totals_on_sheets() == ["Total: 1/4", "Total: 3/4"]
  })
}

test "the ticks that a split leaves of a copied mark are unconfirmed, and Esc drops them" {
  var desk = Desk.load(ice_exam(["ice", "ice"]))
  _ = desk.press([:open, :tick(1), :tick(2), :confirm])
  expect ticks_on(desk.press([:choose(1), split])) == ([2], false)
  expect desk.press([each(Action.left, :quit, :backspace)]).contains("Press Enter to keep")
  expect ticks_on(desk.press([:escape])) == ([], false)
}

test "a split that leaves the marks agreeing copies nothing until the answer is opened again" {
  var desk = Desk.load(ice_exam(["ice", "ice", "ice"]))
  _ = desk.press([:open, :tick(1), :confirm, :untick(1), :tick(2), :confirm])

  // The first answer's check comes before the third.
  expect desk.press([:tick(1), :confirm]).contains("the same both times")
  expect ticks_on(desk.press([:choose(1), split])) == ([], false)
  expect ticks_on(desk.press([:tick(0), :escape])) == ([], false)
  expect ticks_on(desk.press([:left, :right])) == ([2], true)
}

// Blank answers

test "a blank answer gets no points from one that was given some" {
  var desk = Desk.load(ice_exam(["", ""]))
  is_vague = each(false, true)
  _ = desk.press(if is_vague { [:open, :untick(0), :tick(1)] } else { [:open, :untick(0)] })
  expect ticks_on(desk.press([:confirm])) == (if is_vague { [0, 1] } else { [0] }, true)
  _ = desk.press([:confirm])
  expect desk.scores(0) == [if is_vague { 4 } else { 5 }, 0]
}

test "a blank answer keeps no credit when the one that it copied that from is sent back" {
  var desk = Desk.load(ice_exam(["", ""]))
  expect ticks_on(desk.press([:open, :confirm])) == ([0], true)
  expect ticks_on(desk.press([:split_no_credit("Hazy", 1)])) == ([0], false)
}
