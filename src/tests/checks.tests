// Answers that come back as consistency checks. Where they fall is tested in src/queue.tests.
import ./helpers/actions { Action }
import ./helpers/desk { Desk }
import ./helpers/samples { class_of, ice_exam }
import ./helpers/screens { same_text_line, ticks_on, words_on }

// In a class of three, the first answer returns as a check before the third.
fn at_check() -> Desk {
  var desk = Desk.load(class_of(3))
  _ = desk.press([:open, :tick(1), :confirm, :tick(2), :confirm])
  desk
}

fn text_at(desk: Desk, position: Size) -> Text {
  desk.app().exam.questions[0].answers[desk.order(0)[position]].text
}

// Agreeing and differing

test "a check that agrees is counted, and the queue goes on" {
  var desk = at_check()
  screen = desk.press([:tick(1), :confirm])
  expect screen.contains("the same both times") and screen.contains(text_at(desk, 2))
  expect desk.press([:confirm]).contains("1/1") and desk.scores(0) == [4, 3, 5]
}

test "a check that differs changes the mark only if the teacher chooses that" {
  var desk = at_check()
  _ = desk.press([:tick(2), :confirm])

  // She has typed ahead, as if the next answer had come up.
  screen = desk.press([:confirm, :tick(1), :confirm])
  expect screen.contains("First: 4/5") and screen.contains("Second: 3/5")
  expect screen.contains(text_at(desk, 0)) and desk.scores(0) == [4, 3, none]

  (choice, score) = each((Action.keep_first_mark, 4), (Action.use_second_mark, 3))
  expect desk.press([choice]).contains(text_at(desk, 2))
  expect desk.press([:confirm]).contains("0/1") and desk.scores(0) == [score, 3, 5]
}

test "Backspace after a check returns to the answer that was checked" {
  var desk = at_check()
  expect desk.press([:tick(1), :confirm, :backspace]).contains("Answer 1 (marked)")
}

// A check can't be told from a new answer

test "a check looks exactly like the new answer that it stands in for" {
  var desk = at_check()
  actions = each<List<Action>>([], [:tick(2)], [:left, :right], [:escape, :open])
  check = desk.press(actions)
  expect check.contains(text_at(desk, 0))

  // This desk has already had its check, and is otherwise in the same state.
  var twin = at_check()
  _ = twin.press([:tick(1), :confirm, :unused_key])
  expect twin.press(actions) == check.replace(text_at(desk, 0), text_at(desk, 2))
}

// What a teacher might do to find out whether an answer is a check, short of confirming it.
table Probe   | actions: List<Action> {
  tick        | [:tick(1)]
  no_credit   | [:tick(0)]
  space       | [:down, :space]
  scroll      | [:page_down]
  reprice     | [:choose(1), :reprice(3)]
  try_reprice | [:choose(0), :start_reprice]
  add         | [:add("More", 1)]
  split       | [:choose(2), :split("Hazy", 1, "Wrong", 4)]
  try_split   | [:choose(1), :start_split, :escape]
  quit        | [:quit]
}

type Probes = List<Probe> where it.size <= 5

fn expect_same_frame(edit real: Desk, edit twin: Desk, actions: [Action]) {
  expect real.frame_after(actions).runs() == twin.frame_after(actions).runs()
  expect real.has_quit == twin.has_quit
}

// Nobody carries deduction 2, since splitting one that a check's answer carries does show it up.
const marks: List<List<Action>> = [
  [:tick(1), :confirm],
  [:tick(0), :tick(1), :confirm],
  [:choose(1), :confirm],
]

fn mark_for(paper: Size) -> List<Action> { marks[paper % 3] }

// A blank answer opens with key 0, and with the ticks of the earlier blanks if those agree.
fn untick_blank(earlier: [Size]) -> List<Action> {
  given = Set.of(earlier.map(paper => paper % 3))
  if given.size == 1 and not given.has(2) { [:untick(0), :untick(1)] } else { [:untick(0)] }
}

// Marks a class, and compares each check with a twin class that has no checks, in which someone
// really did write that text at that position.
fn expect_checks_to_look_new(size: Size, seed: u32, probes: [Probe]) {
  texts = List.filled_by(size, paper => "ice #{paper}.{"\nmore".repeat(paper % 2 * 20)}")
  var desk = Desk.load(ice_exam(texts, seed)), check_count = 0
  order = desk.order(0)
  var done: List<Action> = [:open], done_in_twin: List<Action> = [:open]
  var screen = desk.press(done)

  for position, paper in order {
    shown = order.first_where(other => screen.contains("ice #{other}.")) else panic("{screen}")
    if shown != paper {
      // Only an early answer that isn't blank can be a check.
      var twin_texts = copy texts
      for early in order[..size / 3] { twin_texts[early] = "" }
      twin_texts[paper] = texts[shown]

      var real = Desk.load(ice_exam(texts, seed)), twin = Desk.load(ice_exam(twin_texts, seed))
      expect real.frame_after(done).runs() == twin.frame_after(done_in_twin).runs()

      // The overview counts the checks that are over, so it's only the same before the first.
      overviews = (real.frame_after([:escape]).runs(), twin.frame_after([:escape]).runs())
      if check_count == 0 { expect overviews.0 == overviews.1 }
      for move in [Action.open, :left, :right, :backspace, :right] {
        expect_same_frame(edit real, edit twin, [move])
      }

      for probe in probes { expect_same_frame(edit real, edit twin, probe.actions) }

      check_count += 1
      done += mark_for(shown)
      expect desk.press(mark_for(shown)).contains("the same both times")
    }

    done += mark_for(paper)
    if position < size / 3 { done_in_twin += untick_blank(order[..position]) }
    done_in_twin += mark_for(paper)
    screen = desk.press(mark_for(paper))
  }

  expect check_count == size.ceil_div(30)
}

type ClassSize = Int where 3 <= it <= 35

test "in any class, a check is drawn just as a new answer with its text would be" (
  size: ClassSize,
  seed: u32,
  probes: Probes,
) {
  set_time_limit(120s)
  expect_checks_to_look_new(size, seed, probes)
}

test "all three checks in a class of ninety are drawn as new answers" {
  set_time_limit(120s)
  expect_checks_to_look_new(90, 7, Probe.all)
}

// A check of a repeated text

fn checks_done(desk: Desk) -> Size {
  desk.app().question().answers.count(answer => answer.check is not none)
}

test "a check of a repeated text is drawn just as the next answer with that text is" (
  is_vague: [Bool; 2],
  probes: Probes,
) {
  set_time_limit(120s)
  agrees = is_vague[0] == is_vague[1]
  var done: List<Action> = [:open]
  done += if is_vague[0] { [:tick(1), :confirm] } else { [:confirm] }

  // The second answer opens with the first one's ticks, so key 1 makes them differ.
  done += if agrees { [:confirm] } else { [:tick(1), :confirm] }
  var real = Desk.load(ice_exam(["ice", "ice", "ice"]))
  expect ticks_on(real.press(done)) == (if agrees and is_vague[0] { [1] } else { [] }, agrees)

  // This desk has already had its check, and is otherwise in the same state.
  var twin = Desk.load(ice_exam(["ice", "ice", "ice"]))
  _ = twin.press(done + [:confirm, :keep_first_mark])
  expect checks_done(real) == 0 and checks_done(twin) == 1

  expect_same_frame(edit real, edit twin, [])
  for move in [Action.left, :right] { expect_same_frame(edit real, edit twin, [move]) }
  for probe in probes { expect_same_frame(edit real, edit twin, probe.actions) }
}

test "a check never copies its own mark alone" {
  var desk = at_check()
  expect ticks_on(desk.screen()) == ([], false) and desk.app().answer().text == text_at(desk, 0)
}

test "a check whose copied ticks are changed is compared, and the choice decides what's copied" {
  var desk = Desk.load(ice_exam(["ice", "ice", "ice"]))
  screen = desk.press([:open, :tick(1), :confirm, :confirm, :tick(2), :confirm])
  expect screen.contains("Second: 2/5") and not screen.contains(same_text_line)
  if each(false, true) {
    expect ticks_on(desk.press([:keep_first_mark])) == ([1], true)
    expect desk.scores(0) == [4, 4, none]
  } else {
    expect ticks_on(desk.press([:use_second_mark])) == ([], false)
    expect desk.scores(0) == [2, 4, none]
  }
}

// A split that sends back the check on the screen

const split = Action.split("Hazy", 1, "Wrong", 4)

test "a check whose answer is sent back becomes that answer's second look" {
  var desk = at_check()
  screen = desk.press([:tick(1), split])
  expect screen.contains("Answer 1 (second look)") and screen.contains(text_at(desk, 0))
}

test "a check that a split has shown up doesn't come back, and isn't counted" {
  var desk = Desk.load(class_of(3))
  expect desk.press([:open, :tick(1), :confirm, :confirm]).contains(text_at(desk, 0))
  expect desk.press([:choose(1), split]).contains("(second look)")
  screen = desk.press([:confirm])
  expect screen.contains("Answer 3 (new)") and screen.contains(text_at(desk, 2))

  overview = desk.press([:confirm])
  expect overview.contains("Q1 is finished.") and words_on(overview).contains("3/3 0 - ")
}

type LargeClassSize = Int where 3 <= it <= 70

// At each check, the teacher either confirms it or splits a deduction that every answer carries.
test "a split leaves out just the check that it shows up, and the others come as before" (
  size: LargeClassSize,
  seed: u32,
  is_split: [Bool; 3],
) {
  set_time_limit(120s)
  var desk = Desk.load(class_of(size, seed))
  var confirmed = Set<Text>(), checked = List<Text>(), agreed = 0
  var screen = desk.press([:open])

  while not screen.contains("Q1 is finished.") {
    text = desk.app().answer().text
    if confirmed.add(text) or screen.contains("(second look)") {
      screen = desk.press([:tick(1), :confirm])
      continue
    }

    expect not checked.has(text)
    if is_split[checked.size] {
      screen = desk.press([:choose(1), split])
    } else {
      screen = desk.press([:tick(1), :confirm])
      agreed += 1
    }

    checked.push(text)
  }

  expect checked.size == size.ceil_div(30)
  tally = if agreed == 0 { "-" } else { "{agreed}/{agreed}" }
  expect words_on(screen).contains("float? {size}/{size} 0 {tally} ")
}
