// Takes drawn steps in both a sitting and the model of the whole program, and compares the screen
// and the folder with the model after each.
import /src/answers_file
import /src/folder
import /src/update
import ./helpers/actions { Action }
import ./helpers/desk { Desk, exam_folder, marks_file }
import ./helpers/model { Fault, Model, ModelAnswer, OnScreen, expect_folder, expect_screen }
import ./helpers/samples { class_with_blanks, exam_from, ice_rubric }

type Small = Int where 0 <= it <= 4

table Move | action: Action {
  left     | :left
  right    | :right
  back     | :backspace
}

type Step =
  | tick(Small)
  | tick_by_arrows(Small)
  | confirm
  | tick_and_confirm(Small, uses_second: Bool)
  | move(Move)
  | escape
  | reprice(id: Small, cost: Small)
  | split(id: Small, first: Small, second: Small)
  | add(cost: Small)
  | release
  | restart(Small)
  | lose_marks_file(is_replaced: Bool)
  | update(first: Small, count: Small, version: Small, author: Small?)

const class_size = 4
const screen_rows = 30

// With more deductions than this, the list scrolls and the digits run out.
const max_faults = 10

fn confirm(edit desk: Desk, edit model: Model, uses_second: Bool) {
  var screen = desk.press([:open_or_confirm])
  shown = model.shown else return model.arrive(desk, screen)
  edit answer = model.questions[shown.number].answers[shown.paper]
  differs = shown.is_check and answer.carried != model.ticks
  expect screen.contains("with different deductions") == differs
  expect not screen.contains("Pupil")
  if differs {
    screen = desk.press([if uses_second { :use_second_mark } else { :keep_first_mark }])
  }

  if shown.is_check { answer.has_agreed = not differs }
  if not shown.is_check or uses_second { answer.carried = model.ticks }
  answer.stage = :marked
  model.arrive(desk, screen)
  if shown.is_check { return }

  // The question goes on until it's finished, and second looks come first.
  stages = model.questions[shown.number].answers.map(other => other.stage)
  expect (model.shown is none) == stages.all(stage => stage is :marked)
  expect screen.contains("(second look)") == stages.has(:second_look)
  expect not screen.contains("(marked)")
}

fn fields_of(fault: Fault) -> List<Action> {
  [:fill_in(fault.name), :fill_in("{fault.cost}"), :fill_in(fault.comment)]
}

fn split(edit desk: Desk, edit model: Model, choice: Size, first: Int, second: Int) {
  shown = model.shown else return
  edit part = model.questions[shown.number]
  count = part.faults.size
  if count == max_faults { return }
  id = choice % count
  was_carried = part.answers[shown.paper].carried.has(id)
  _ = desk.press([:choose(id), :start_split])
  if id != 0 {
    _ = desk.press([:clear_field, :fill_in("One {count}"), :fill_in("{first}"), :fill_in("")])
    part.faults[id] = Fault { ..part.faults[id], name: "One {count}", cost: first }
  }

  other = Fault { name: "Other {count}", cost: second, comment: "See {count}." }
  screen = desk.press(fields_of(other))
  part.faults.push(other)
  for edit answer in part.answers {
    if answer.carried.has(id) { answer.stage = :second_look }
    _ = answer.carried.swap_remove(id)
  }

  model.sources.retain(source => part.answers[source].stage is :marked)
  is_waiting_blank = part.answers[shown.paper].is_waiting_blank()
  if id != 0 or not is_waiting_blank { _ = model.ticks.swap_remove(id) }
  if was_carried and is_waiting_blank { model.ticks.add(0) }
  if shown.is_check and part.answers[shown.paper].stage is :second_look {
    model.shown_up.push(shown)
    model.arrive(desk, screen)
    expect model.shown == OnScreen { ..shown, is_check: false }
  }
}

// Closes the exam, updates it with a run of pupils who may be known or late, and opens it again. If
// there's an `author`, they all write that pupil's text.
fn update_exam(
  edit desk: Desk,
  edit model: Model,
  first: Size,
  count: Size,
  version: Size,
  author: Small?,
) {
  var text = "student,Q1,Q2\n"
  for paper in first..=first + count {
    // Version 0 is the text that was loaded, and every even one goes back to it in Q2.
    label = Int(author else paper)
    cells = ["ice #{label}{"+".repeat(version)}.", "speed #{label}{"+".repeat(version % 2)}."]
    text.add("Pupil{paper},{cells[0]},{cells[1]}\n")
    for number, edit part in model.questions {
      fresh = ModelAnswer { text: cells[number] }
      if paper == part.answers.size {
        part.answers.push(fresh)
      } else if part.answers[paper].text != fresh.text {
        part.answers[paper] = ModelAnswer { ..fresh, has_agreed: part.answers[paper].has_agreed }
      }
    }
  }

  with Fs, Disk, FileInfo, FileControl = edit desk.disk {
    var opened = folder.open(exam_folder), removed: Size = 0
    papers = answers_file.read_papers(text, ["Q1", "Q2"]).papers
    merged = update.merge(opened.exam, papers, may_replace: true)
    folder.save(exam_folder, opened.exam, merged.exam, edit opened.expected, edit removed)
  }

  desk.reopen()
  (model.shown, model.ticks, model.shown_up) = (none, Set(), [])
}

// A file that has replaced the marks stops q until it's moved away. Either way, no mark is lost.
fn lose_marks_file(edit desk: Desk, edit model: Model, is_replaced: Bool) {
  _ = desk.press([:escape, :escape])
  (model.shown, model.ticks) = (none, Set())
  if is_replaced {
    desk.write_file(marks_file, "another")
    expect desk.press([:quit]).contains("NOT SAVED") and not desk.has_quit
    expect desk.wait_for_retry().contains("NOT SAVED")
    expect desk.disk.files["exam/marks.json"].utf8() == "another"
    desk.remove_file(marks_file)
    expect not desk.wait_for_retry().contains("NOT SAVED")
  } else {
    desk.remove_file(marks_file)
    _ = desk.press([:quit])
    expect desk.has_quit
    desk.reopen()
    model.shown_up = []
  }
}

fn take_step(edit desk: Desk, edit model: Model, step: Step) {
  has_unconfirmed_ticks = model.ticks != model.opening_ticks()
  had_sources = not model.sources.is_empty()
  match step {
    :tick(id) => {
      _ = desk.press([:tick(id)])
      model.toggle(id)
    }
    :tick_by_arrows(rows) => if model.shown is some(shown) {
      _ = desk.press([Action.choose(0)] + List.filled(rows, Action.down) + [:space])
      model.toggle(min(rows, model.questions[shown.number].faults.size - 1))
    }
    :confirm => confirm(edit desk, edit model, uses_second: false)
    :tick_and_confirm(id, uses_second) => {
      take_step(edit desk, edit model, :tick(id))
      confirm(edit desk, edit model, uses_second)
    }
    :move(to) => {
      screen = desk.press([to.action])
      has_moved = model.find_answer(desk, screen) != model.shown
      if has_moved and not has_unconfirmed_ticks { model.arrive(desk, screen) }
    }
    :escape => {
      _ = desk.press([:escape])
      if not has_unconfirmed_ticks { model.shown = none }
      model.ticks = model.opening_ticks()
    }
    :reprice(choice, cost) => if model.shown is some(shown) {
      edit faults = model.questions[shown.number].faults
      id = choice % faults.size
      expect desk.press([:choose(id), :start_reprice]).contains("can't be repriced") == (id == 0)
      if id != 0 {
        _ = desk.press([:fill_in("{cost}")])
        faults[id].cost = cost
      }
    }
    :split(choice, first, second) => split(edit desk, edit model, choice, first, second)
    :add(cost) => if model.shown is some(shown) {
      edit faults = model.questions[shown.number].faults
      if faults.size == max_faults { return }
      fault = Fault { name: "Extra {faults.size}", cost, comment: "Mind {faults.size}." }
      _ = desk.press([Action.start_add] + fields_of(fault))
      faults.push(fault)
    }
    :release => {
      finished = model.finished_count()
      screen = desk.press([:escape, :escape, :write_feedback])
      (model.shown, model.ticks) = (none, Set())
      if finished > 0 {
        expect screen.contains("Wrote {finished} sheet")
        expect screen.contains("Withheld: {model.paper_count() - finished}.")
        model.files = model.feedback()
      }
    }
    // The power fails, and some or all of what wasn't synced is lost.
    :restart(losses) => {
      desk.disk.restart(losses)
      desk.reopen()
      (model.shown, model.ticks, model.shown_up) = (none, Set(), [])
    }
    :lose_marks_file(is_replaced) => lose_marks_file(edit desk, edit model, is_replaced)
    :update(first, count, version, author) =>
      update_exam(edit desk, edit model, first, count, version, author)
  }

  // Only the teacher's own ticking takes an answer away from the ticks that it opens with, or a
  // split that sends back the answers that they came from.
  was_untouched = model.shown is not none and not has_unconfirmed_ticks
  if was_untouched and step is :reprice(_, _) | :split(_, _, _) | :add(_) {
    is_untouched = model.ticks == model.opening_ticks()
    expect is_untouched or (had_sources and model.sources.is_empty())
    expect desk.app().has_unconfirmed_ticks() == not is_untouched
  }

  // A written file lasts for just as long as it's right.
  right = model.feedback()
  model.files.retain((name, text) => right.get(name) == text)

  expect_screen(edit desk, model)
  expect_folder(desk, model)
}

fn expect_marking_to_agree(take desk: Desk, take model: Model, head_start: Small, steps: [Step]) {
  // Random steps alone would seldom get as far as a sheet that a change could put out of date.
  for turn in 0..3 * (4 - head_start) {
    take_step(edit desk, edit model, :tick_and_confirm(turn % 3, turn % 2 == 0))
  }

  take_step(edit desk, edit model, :release)
  take_step(edit desk, edit model, :confirm)
  for step in steps { take_step(edit desk, edit model, step) }

  // Each question takes an Enter to open it, one for each of up to two checks and one for each
  // answer.
  for _ in 0..2 * (model.paper_count() + 3) + 2 { take_step(edit desk, edit model, :confirm) }
  take_step(edit desk, edit model, :release)
  expect model.files.size == model.paper_count() + 1
}

test "any marking agrees with the model, on the screen and in the folder, and can be finished" (
  seed: u8,
  head_start: Small,
  steps: List<Step>,
) {
  set_time_limit(120s)
  expect_marking_to_agree(
    Desk.load(class_with_blanks(seed), screen_rows),
    Model.new(),
    head_start,
    steps,
  )
}

// Both questions draw on these, and the last differs from the first only in case.
const common_texts: List<Text> = ["ice #0.", "ice #0.", "ice #0.", "", "Ice #0."]

test "any marking of a class that repeats its answers agrees with the model" (
  seed: u8,
  choices: [[Small; 2]; class_size],
  head_start: Small,
  steps: List<Step>,
) {
  set_time_limit(120s)
  var answers = "student,Q1,Q2\n", model = Model.new()
  for paper, row in choices {
    answers.add("Pupil{paper},{common_texts[row[0]]},{common_texts[row[1]]}\n")
    for number, edit part in model.questions {
      part.answers[paper].text = common_texts[row[number]]
    }
  }

  exam = exam_from(ice_rubric, answers, seed)
  expect_marking_to_agree(Desk.load(exam, screen_rows), model, head_start, steps)
}

test "a change to the rubric on any answer that hasn't been touched agrees with the model" {
  set_time_limit(120s)
  var desk = Desk.load(class_with_blanks(), screen_rows), model = Model.new()

  // This opens the first question, and goes on through each of its answers.
  for _ in 0..=each(0..class_size) { take_step(edit desk, edit model, :confirm) }
  if each(false, true) { take_step(edit desk, edit model, :move(:left)) }

  id = Small(each(0..3))
  take_step(edit desk, edit model, each(Step.split(id, 1, 4), :reprice(id, 0), :add(1)))
  take_step(edit desk, edit model, :confirm)
}
