// These tests run a sitting on a fake disk, with a Session in place of a terminal.
import csv
import io
import system { FakeDisk }
import extra/tui
import ./answers_file
import ./queue { Queue }
import ./rubric_file
import ./update

with Fs, Disk, FileInfo, FileControl = FakeDisk.new()

// Only this file can see into a Sitting, so the tests in tests/ look through here.
pub fn app_of(sitting: Sitting) -> read App { sitting.app }

const rubric = """
  Q1 (5) Why does ice float?
  -1 Vague | Be exact.
  -2 No density | Mention density.
  Q2 (3) How fast?
  -1 Units
  """

// Each question has one blank answer.
const class_list = """
  student,Q1,Q2
  Pupil0,ice #0.,speed #0.
  Pupil1,ice #1.,
  Pupil2,ice #2.,speed #2.
  Pupil3,,speed #3.
  """

const class_size = 4
const exam_folder: Path = "exam"

fn sample(seed: u32) -> Exam {
  answers_file.parse(class_list, rubric_file.parse(rubric), seed).exam
}

type Desk { sitting: Sitting, session: ui.Session }

fn Desk.load(exam: Exam) -> Desk {
  io.remove_tree(exam_folder)
  folder.create(exam_folder, exam)
  Desk.resume()
}

fn Desk.resume() -> Desk {
  Desk {
    sitting: Sitting.new(folder.open(exam_folder), exam_folder),
    session: ui.Session.new((80, 30)),
  }
}

fn Desk.press(edit self, keys: Str) -> tui.Frame {
  @session.send_keys(keys, uses_alt: false)
  @session.render((edit provider) => with ui.View = edit provider { @sitting.show(exam_folder) })
}

// A model of the spec. It learns from the screen only which answer has come up, and whether it's
// called new. It asks the queue which of several with that text it is. It works out the ticks, the
// marks and the files from the keys that were typed.

data Fault { name: Text, cost: Int, comment: Text = "" }
type Stage = new | second_look | marked

data ModelAnswer {
  text: Text,
  carried: Set<Size> = Set(),
  stage: Stage = :new,
  has_agreed: Bool? = none,
}

fn ModelAnswer.is_waiting_blank(self) -> Bool { @text.is_empty() and @stage is not :marked }

data ModelQuestion {
  name: Text,
  prompt: Text,
  maximum: Int,
  faults: List<Fault>,
  answers: List<ModelAnswer>,
}

data OnScreen { number: Size, paper: Size, is_check: Bool }

data Model {
  questions: List<ModelQuestion>,
  // This is none in the overview.
  shown: OnScreen? = none,
  ticks: Set<Size> = Set(),
  // The papers that the answer on the screen got its ticks from.
  sources: List<Size> = [],
  files: Map<Text, Text> = Map(),
  // The checks that a split has shown up in this sitting.
  shown_up: List<OnScreen> = [],
}

fn Model.new() -> Model {
  ice = ModelQuestion {
    name: "Q1",
    prompt: "Why does ice float?",
    maximum: 5,
    faults: [
      Fault { name: "No credit", cost: 5 },
      Fault { name: "Vague", cost: 1, comment: "Be exact." },
      Fault { name: "No density", cost: 2, comment: "Mention density." },
    ],
    answers: ["ice #0.", "ice #1.", "ice #2.", ""].map(text => ModelAnswer { text }),
  }

  speed = ModelQuestion {
    name: "Q2",
    prompt: "How fast?",
    maximum: 3,
    faults: [Fault { name: "No credit", cost: 3 }, Fault { name: "Units", cost: 1 }],
    answers: ["speed #0.", "", "speed #2.", "speed #3."].map(text => ModelAnswer { text }),
  }

  Model { questions: [ice, speed] }
}

fn Model.paper_count(self) -> Size { @questions[0].answers.size }

fn ModelQuestion.score(self, carried: Set<Size>) -> Int {
  max(@maximum - carried.keys().sum(id => @faults[id].cost), 0)
}

// Returns none unless the whole paper is marked.
fn Model.scores(self, paper: Size) -> List<Int>? {
  if @questions.any(part => part.answers[paper].stage is not :marked) { return none }
  @questions.map(part => part.score(part.answers[paper].carried))
}

fn ModelQuestion.feedback(self, paper: Size) -> Text {
  answer = @answers[paper]
  var text = "\n{@name}: {@score(answer.carried)}/{@maximum}\n{@prompt}\n"
  text += if answer.text.is_empty() { "  (blank)\n" } else { "  > {answer.text}\n" }
  faults = answer.carried.keys().sorted().map(id => @faults[id])
  for fault in faults {
    text += "  -{fault.cost} {fault.name}\n"
    if not fault.comment.is_empty() { text += "     {fault.comment}\n" }
  }

  if faults.sum(fault => fault.cost) > @maximum {
    text += "  A question never scores below zero.\n"
  }

  text
}

// What would be right to release now.
fn Model.feedback(self) -> Map<Text, Text> {
  var files = Map<Text, Text>(), table = "student,Q1,Q2,total"
  for paper in 0..@paper_count() {
    if @scores(paper) is some(scores) {
      parts = @questions.map(part => part.feedback(paper)).join("")
      files["0{paper + 1}-pupil{paper}.txt"] = "Pupil{paper}\nTotal: {scores.sum()}/8\n{parts}"
      table += "\nPupil{paper},{scores[0]},{scores[1]},{scores.sum()}"
    } else {
      table += "\nPupil{paper},,,withheld"
    }
  }

  files["totals.csv"] = table
  files
}

fn Model.finished_count(self) -> Int { @feedback().size - 1 }

fn Model.find_answer(self, screen: Str) -> OnScreen? {
  if screen.contains("papers are fully marked") { return none }
  number = @questions.find_where(part => screen.contains(part.prompt)) else panic("{screen}")
  answers = @questions[number].answers
  var paper = answers.find_where(answer => {
    screen.contains(if answer.text.is_empty() { "(blank)" } else { answer.text })
  }) else panic("{screen}")

  text = answers[paper].text
  if answers.count(answer => answer.text == text) > 1 {
    paper = @queued_paper(screen, number)
    expect answers[paper].text == text
  }

  // An answer that's called new although it has a mark is a check.
  OnScreen { number, paper, is_check: screen.contains("(new)") and answers[paper].stage is :marked }
}

// The paper that the queue has under the answer's number on the screen.
fn Model.queued_paper(self, screen: Str, number: Size) -> Size {
  (_, some(title)) = screen.cut_text("Answer ") else panic("{screen}")
  position = (title.cut(' ').0.to_int() else panic("{screen}")) - 1
  exam = folder.open(exam_folder).exam
  part = exam.questions[number]
  queue = Queue.new(part, exam.seed, number, exam.late_starts)
  paper = queue.check_at(part, position) else return queue.order[position]
  is_left_out = @shown_up.has(OnScreen { number, paper, is_check: true })
  if is_left_out { queue.order[position] } else { paper }
}

fn Model.find_sources(self) -> List<Size> {
  shown = @shown else return []
  answers = @questions[shown.number].answers
  papers: List<Size> = List.filled_by(answers.size, paper => paper)
  alike = papers.filter(paper => {
    answers[paper].stage is :marked and answers[paper].text == answers[shown.paper].text
  })

  marks = Set.of(alike.map(paper => answers[paper].carried.keys().sorted()))
  looks_new = shown.is_check or answers[shown.paper].stage is :new
  if looks_new and marks.size == 1 { alike.filter(paper => paper != shown.paper) } else { [] }
}

fn Model.opening_ticks(self) -> Set<Size> {
  shown = @shown else return Set()
  answers = @questions[shown.number].answers
  var ticks = Set<Size>()
  if not shown.is_check { ticks.add_all(answers[shown.paper].carried) }
  for source in @sources { ticks.add_all(answers[source].carried) }
  if answers[shown.paper].is_waiting_blank() { ticks.add(0) }
  ticks
}

// Follows the program to whatever it has moved on to.
fn Model.arrive(edit self, frame: tui.Frame) {
  @shown = @find_answer(frame.text())
  @sources = @find_sources()
  @ticks = @opening_ticks()
}

fn Model.toggle(edit self, id: Size) {
  shown = @shown else return
  if id >= @questions[shown.number].faults.size { return }
  if not @ticks.add(id) { _ = @ticks.swap_remove(id) }
}

type Small = Int where 0 <= it <= 4

table Move | key: Str {
  left     | "\x1b[D"
  right    | "\x1b[C"
  back     | "\x7f"
}

type Step =
  | tick(Small)
  | tick_by_arrows(Small)
  | confirm
  | tick_and_confirm(Small, uses_second: Bool)
  | move(Move)
  | escape
  | reprice(id: Small, cost: Small)
  | split(id: Small, first: Small, second: Small)
  | add(cost: Small)
  | release
  | restart(Small)
  | lose_marks_file(is_replaced: Bool)
  | update(first: Small, count: Small, version: Small, author: Small?)

// With more deductions than this, the list scrolls and the digits run out.
const max_faults = 10

fn confirm(edit desk: Desk, edit model: Model, uses_second: Bool) {
  var frame = desk.press("\r")
  shown = model.shown else return model.arrive(frame)
  edit answer = model.questions[shown.number].answers[shown.paper]
  differs = shown.is_check and answer.carried != model.ticks
  expect frame.text().contains("with different deductions") == differs
  expect not frame.text().contains("Pupil")
  if differs {
    frame = desk.press(if uses_second { "u" } else { "k" })
  }

  if shown.is_check { answer.has_agreed = not differs }
  if not shown.is_check or uses_second { answer.carried = model.ticks }
  answer.stage = :marked
  model.arrive(frame)
  if shown.is_check { return }

  // The question goes on until it's finished, and second looks come first.
  stages = model.questions[shown.number].answers.map(other => other.stage)
  expect (model.shown is none) == stages.all(stage => stage is :marked)
  expect frame.text().contains("(second look)") == stages.has(:second_look)
  expect not frame.text().contains("(marked)")
}

fn split(edit desk: Desk, edit model: Model, choice: Size, first: Int, second: Int) {
  shown = model.shown else return
  edit part = model.questions[shown.number]
  count = part.faults.size
  if count == max_faults { return }
  id = choice % count
  was_carried = part.answers[shown.paper].carried.has(id)
  first_keys = if id == 0 { "" } else { "\x15One {count}\r{first}\r\r" }
  frame = desk.press("{id}{id}s{first_keys}Other {count}\r{second}\rSee {count}.\r")
  if id != 0 {
    part.faults[id] = Fault { ..part.faults[id], name: "One {count}", cost: first }
  }

  part.faults.push(Fault { name: "Other {count}", cost: second, comment: "See {count}." })
  for edit answer in part.answers {
    if answer.carried.has(id) { answer.stage = :second_look }
    _ = answer.carried.swap_remove(id)
  }

  model.sources.retain(source => part.answers[source].stage is :marked)
  is_waiting_blank = part.answers[shown.paper].is_waiting_blank()
  if id != 0 or not is_waiting_blank { _ = model.ticks.swap_remove(id) }
  if was_carried and is_waiting_blank { model.ticks.add(0) }
  if shown.is_check and part.answers[shown.paper].stage is :second_look {
    model.shown_up.push(shown)
    model.arrive(frame)
    expect model.shown == OnScreen { ..shown, is_check: false }
  }
}

// Closes the exam, updates it with a run of pupils who may be known or late, and opens it again. If
// there's an `author`, they all write that pupil's text.
fn update_exam(
  edit desk: Desk,
  edit model: Model,
  first: Size,
  count: Size,
  version: Size,
  author: Small?,
) {
  var text = "student,Q1,Q2\n"
  for paper in first..=first + count {
    // Version 0 is the text that was loaded, and every even one goes back to it in Q2.
    label = Int(author else paper)
    cells = ["ice #{label}{"+".repeat(version)}.", "speed #{label}{"+".repeat(version % 2)}."]
    text.add("Pupil{paper},{cells[0]},{cells[1]}\n")
    for number, edit part in model.questions {
      fresh = ModelAnswer { text: cells[number] }
      if paper == part.answers.size {
        part.answers.push(fresh)
      } else if part.answers[paper].text != fresh.text {
        part.answers[paper] = ModelAnswer { ..fresh, has_agreed: part.answers[paper].has_agreed }
      }
    }
  }

  var opened = folder.open(exam_folder), removed: Size = 0
  papers = answers_file.read_papers(text, ["Q1", "Q2"]).papers
  merged = update.merge(opened.exam, papers, may_replace: true)
  folder.save(exam_folder, opened.exam, merged.exam, edit opened.expected, edit removed)
  desk = Desk.resume()
  (model.shown, model.ticks, model.shown_up) = (none, Set(), [])
}

// A file that has replaced the marks stops q until it's moved away. Either way, no mark is lost.
fn lose_marks_file(edit desk: Desk, edit model: Model, is_replaced: Bool) {
  _ = desk.press("\x1b\x1b")
  (model.shown, model.ticks) = (none, Set())
  if is_replaced {
    io.save("exam/marks.json", "another")
    expect desk.read("q").contains("NOT SAVED") and not desk.session.has_quit()
    expect desk.wait_for_retry().contains("NOT SAVED")
    expect io.read_text("exam/marks.json") == "another"
    io.remove("exam/marks.json")
    expect not desk.wait_for_retry().contains("NOT SAVED")
  } else {
    io.remove("exam/marks.json")
    _ = desk.press("q")
    expect desk.session.has_quit()
    desk = Desk.resume()
    model.shown_up = []
  }
}

fn take_step(edit desk: Desk, edit model: Model, step: Step) {
  has_unconfirmed_ticks = model.ticks != model.opening_ticks()
  had_sources = not model.sources.is_empty()
  match step {
    :tick(id) => {
      _ = desk.press("{id}")
      model.toggle(id)
    }
    // Ticking a deduction twice chooses it.
    :tick_by_arrows(rows) => if model.shown is some(shown) {
      _ = desk.press("00{"\x1b[B".repeat(rows)} ")
      model.toggle(min(rows, model.questions[shown.number].faults.size - 1))
    }
    :confirm => confirm(edit desk, edit model, uses_second: false)
    :tick_and_confirm(id, uses_second) => {
      take_step(edit desk, edit model, :tick(id))
      confirm(edit desk, edit model, uses_second)
    }
    :move(to) => {
      frame = desk.press(to.key)
      has_moved = model.find_answer(frame.text()) != model.shown
      if has_moved and not has_unconfirmed_ticks { model.arrive(frame) }
    }
    :escape => {
      _ = desk.press("\x1b")
      if not has_unconfirmed_ticks { model.shown = none }
      model.ticks = model.opening_ticks()
    }
    :reprice(choice, cost) => if model.shown is some(shown) {
      edit faults = model.questions[shown.number].faults
      id = choice % faults.size
      expect desk.read("{id}{id}r").contains("can't be repriced") == (id == 0)
      if id != 0 {
        _ = desk.press("{cost}\r")
        faults[id].cost = cost
      }
    }
    :split(choice, first, second) => split(edit desk, edit model, choice, first, second)
    :add(cost) => if model.shown is some(shown) {
      edit faults = model.questions[shown.number].faults
      if faults.size == max_faults { return }
      fault = Fault { name: "Extra {faults.size}", cost, comment: "Mind {faults.size}." }
      _ = desk.press("n{fault.name}\r{cost}\r{fault.comment}\r")
      faults.push(fault)
    }
    :release => {
      finished = model.finished_count()
      screen = desk.press("\x1b\x1bf").text()
      (model.shown, model.ticks) = (none, Set())
      if finished > 0 {
        expect screen.contains("Wrote {finished} sheet")
        expect screen.contains("Withheld: {model.paper_count() - finished}.")
        model.files = model.feedback()
      }
    }
    // The power fails, and some or all of what wasn't synced is lost.
    :restart(losses) => {
      Disk.restart(losses)
      desk = Desk.resume()
      (model.shown, model.ticks, model.shown_up) = (none, Set(), [])
    }
    :lose_marks_file(is_replaced) => lose_marks_file(edit desk, edit model, is_replaced)
    :update(first, count, version, author) =>
      update_exam(edit desk, edit model, first, count, version, author)
  }

  // Only the teacher's own ticking takes an answer away from the ticks that it opens with, or a
  // split that sends back the answers that they came from.
  was_untouched = model.shown is not none and not has_unconfirmed_ticks
  if was_untouched and step is :reprice(_, _) | :split(_, _, _) | :add(_) {
    is_untouched = model.ticks == model.opening_ticks()
    expect is_untouched or (had_sources and model.sources.is_empty())
    expect desk.sitting.app.has_unconfirmed_ticks() == not is_untouched
  }

  // A written file lasts for just as long as it's right.
  right = model.feedback()
  model.files.retain((name, text) => right.get(name) == text)

  expect_screen(desk.press("").text(), model)
  expect_folder(model)
}

fn expect_screen(screen: Str, model: Model) {
  expect not screen.lower_ascii().contains("pupil") and not screen.contains(stale_warning)
  expect model.find_answer(screen) == model.shown
  shown = model.shown else {
    expect screen.contains(
      "{model.finished_count()} of {model.paper_count()} papers are fully marked"
    )
    return
  }

  part = model.questions[shown.number]
  answer = part.answers[shown.paper]
  if shown.is_check {
    expect answer.has_agreed is none
      and not answer.text.is_empty()
      and not model.shown_up.has(shown)
  } else {
    expect screen.contains("({answer.stage.name.replace("_", " ")})")
  }

  expect screen.contains("Same text as an answer that you've marked.")
    == not model.sources.is_empty()
  expect screen.contains("Score {part.score(model.ticks)}/{part.maximum}")
  for id, fault in part.faults {
    row = "{id} [{if model.ticks.has(id) { "x" } else { " " }}]  -{fault.cost} {fault.name}"
    tally = " {part.answers.count(other => other.carried.has(id))} so far"
    expect screen.lines().any(line => line.contains(row) and line.contains(tally))
  }
}

fn expect_folder(model: Model) {
  for number, part in folder.open(exam_folder).exam.questions {
    wanted = model.questions[number]
    expect wanted.faults == part.deductions.map(saved => {
      Fault { name: saved.fault, cost: saved.cost, comment: saved.comment }
    })

    expect wanted.answers == part.answers.map(saved => ModelAnswer {
      text: saved.text,
      carried: saved.carried,
      stage: match saved.status {
        :unseen => :new
        :sent_back(_) => :second_look
        :marked => :marked
      },
      has_agreed: saved.check.map(check => check is :agreed),
    })

    for paper, answer in wanted.answers {
      expect part.score(paper)
        == if answer.stage is :marked { wanted.score(answer.carried) } else { none }
    }
  }

  expect written_feedback() == model.files
}

// The table is given without its quotes, since the writer may put those around any cell.
fn written_feedback() -> Map<Text, Text> {
  var files = Map<Text, Text>()
  for path, contents in Fs.files {
    name = path.strip_prefix("exam/feedback/") else continue
    text = contents.utf8_lossy()
    files[name] = if name == "totals.csv" {
      csv.rows(text, ',').map(cells => cells.join(",")).join("\n")
    } else {
      text
    }
  }

  files
}

fn expect_marking_to_agree(take desk: Desk, take model: Model, head_start: Small, steps: [Step]) {
  // Random steps alone would seldom get as far as a sheet that a change could put out of date.
  for turn in 0..3 * (4 - head_start) {
    take_step(edit desk, edit model, :tick_and_confirm(turn % 3, turn % 2 == 0))
  }

  take_step(edit desk, edit model, :release)
  take_step(edit desk, edit model, :confirm)
  for step in steps { take_step(edit desk, edit model, step) }

  // Each question takes an Enter to open it, one for each of up to two checks and one for each
  // answer.
  for _ in 0..2 * (model.paper_count() + 3) + 2 { take_step(edit desk, edit model, :confirm) }
  take_step(edit desk, edit model, :release)
  expect model.files.size == model.paper_count() + 1
}

test "any marking agrees with the model, on the screen and in the folder, and can be finished" (
  seed: u8,
  head_start: Small,
  steps: List<Step>,
) {
  set_time_limit(120s)
  expect_marking_to_agree(Desk.load(sample(seed)), Model.new(), head_start, steps)
}

// Both questions draw on these, and the last differs from the first only in case.
const common_texts: List<Text> = ["ice #0.", "ice #0.", "ice #0.", "", "Ice #0."]

test "any marking of a class that repeats its answers agrees with the model" (
  seed: u8,
  choices: [[Small; 2]; class_size],
  head_start: Small,
  steps: List<Step>,
) {
  set_time_limit(120s)
  var answers = "student,Q1,Q2\n", model = Model.new()
  for paper, row in choices {
    answers.add("Pupil{paper},{common_texts[row[0]]},{common_texts[row[1]]}\n")
    for number, edit part in model.questions {
      part.answers[paper].text = common_texts[row[number]]
    }
  }

  exam = answers_file.parse(answers, rubric_file.parse(rubric), seed).exam
  expect_marking_to_agree(Desk.load(exam), model, head_start, steps)
}

test "a change to the rubric on any answer that hasn't been touched agrees with the model" {
  set_time_limit(120s)
  var desk = Desk.load(sample(7)), model = Model.new()

  // This opens the first question, and goes on through each of its answers.
  for _ in 0..=each(0..class_size) { take_step(edit desk, edit model, :confirm) }
  if each(false, true) { take_step(edit desk, edit model, :move(:left)) }

  id = Small(each(0..3))
  take_step(edit desk, edit model, each(Step.split(id, 1, 4), :reprice(id, 0), :add(1)))
  take_step(edit desk, edit model, :confirm)
}

// Types the keys, and returns the text on the screen.
fn Desk.read(edit self, keys: Str) -> Text { @press(keys).text() }

const stale_warning = "Some feedback doesn't match the marks. Press f to replace it."

fn Desk.wait_for_retry(edit self) -> Text {
  @session.advance(retry_interval)
  @read("")
}
