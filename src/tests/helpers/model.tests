// A model of the spec. It learns from the screen only which answer has come up, and whether it's
// called new. It asks the queue which of several with that text it is. It works out the ticks, the
// marks and the files from what the teacher did, in the steps of ../random_marking.tests.
import /src/exam { Exam }
import /src/queue { Queue }
import ./desk { Desk }
import ./screens { mismatch_warning, same_text_line }

pub data Fault { name: Text, cost: Int, comment: Text = "" }
pub type Stage = new | second_look | marked

pub data ModelAnswer {
  text: Text,
  carried: Set<Size> = Set(),
  stage: Stage = :new,
  has_agreed: Bool? = none,
}

pub fn ModelAnswer.is_waiting_blank(self) -> Bool { @text.is_empty() and @stage is not :marked }

pub data ModelQuestion {
  name: Text,
  prompt: Text,
  maximum: Int,
  faults: List<Fault>,
  answers: List<ModelAnswer>,
}

pub data OnScreen { number: Size, paper: Size, is_check: Bool }

pub data Model {
  questions: List<ModelQuestion>,
  // This is none in the overview.
  shown: OnScreen? = none,
  ticks: Set<Size> = Set(),
  // The papers that the answer on the screen got its ticks from.
  sources: List<Size> = [],
  files: Map<Text, Text> = Map(),
  // The checks that a split has shown up in this sitting.
  shown_up: List<OnScreen> = [],
}

// The samples' `class_with_blanks`, before any marking.
pub fn Model.new() -> Model {
  ice = ModelQuestion {
    name: "Q1",
    prompt: "Why does ice float?",
    maximum: 5,
    faults: [
      Fault { name: "No credit", cost: 5 },
      Fault { name: "Vague", cost: 1, comment: "Be exact." },
      Fault { name: "No density", cost: 2, comment: "Mention density." },
    ],
    answers: ["ice #0.", "ice #1.", "ice #2.", ""].map(text => ModelAnswer { text }),
  }

  speed = ModelQuestion {
    name: "Q2",
    prompt: "How fast?",
    maximum: 3,
    faults: [Fault { name: "No credit", cost: 3 }, Fault { name: "Units", cost: 1 }],
    answers: ["speed #0.", "", "speed #2.", "speed #3."].map(text => ModelAnswer { text }),
  }

  Model { questions: [ice, speed] }
}

pub fn Model.paper_count(self) -> Size { @questions[0].answers.size }

fn ModelQuestion.score(self, carried: Set<Size>) -> Int {
  max(@maximum - carried.keys().sum(id => @faults[id].cost), 0)
}

// Returns none unless the whole paper is marked.
fn Model.scores(self, paper: Size) -> List<Int>? {
  if @questions.any(part => part.answers[paper].stage is not :marked) { return none }
  @questions.map(part => part.score(part.answers[paper].carried))
}

fn ModelQuestion.feedback(self, paper: Size) -> Text {
  answer = @answers[paper]
  var text = "\n{@name}: {@score(answer.carried)}/{@maximum}\n{@prompt}\n"
  text += if answer.text.is_empty() { "  (blank)\n" } else { "  > {answer.text}\n" }
  faults = answer.carried.keys().sorted().map(id => @faults[id])
  for fault in faults {
    text += "  -{fault.cost} {fault.name}\n"
    if not fault.comment.is_empty() { text += "     {fault.comment}\n" }
  }

  if faults.sum(fault => fault.cost) > @maximum {
    text += "  A question never scores below zero.\n"
  }

  text
}

// What would be right to release now.
pub fn Model.feedback(self) -> Map<Text, Text> {
  var files = Map<Text, Text>(), table = "student,Q1,Q2,total"
  for paper in 0..@paper_count() {
    if @scores(paper) is some(scores) {
      parts = @questions.map(part => part.feedback(paper)).join("")
      files["0{paper + 1}-pupil{paper}.txt"] = "Pupil{paper}\nTotal: {scores.sum()}/8\n{parts}"
      table += "\nPupil{paper},{scores[0]},{scores[1]},{scores.sum()}"
    } else {
      table += "\nPupil{paper},,,withheld"
    }
  }

  files["totals.csv"] = table
  files
}

pub fn Model.finished_count(self) -> Int { @feedback().size - 1 }

pub fn Model.find_answer(self, desk: Desk, screen: Str) -> OnScreen? {
  if screen.contains("papers are fully marked") { return none }
  number = @questions.find_where(part => screen.contains(part.prompt)) else panic("{screen}")
  answers = @questions[number].answers
  var paper = answers.find_where(answer => {
    screen.contains(if answer.text.is_empty() { "(blank)" } else { answer.text })
  }) else panic("{screen}")

  text = answers[paper].text
  if answers.count(answer => answer.text == text) > 1 {
    paper = @queued_paper(desk.saved_exam(), screen, number)
    expect answers[paper].text == text
  }

  // An answer that's called new although it has a mark is a check.
  OnScreen { number, paper, is_check: screen.contains("(new)") and answers[paper].stage is :marked }
}

// The paper that the queue has under the answer's number on the screen.
fn Model.queued_paper(self, exam: Exam, screen: Str, number: Size) -> Size {
  (_, some(title)) = screen.cut_text("Answer ") else panic("{screen}")
  position = (title.cut(' ').0.to_int() else panic("{screen}")) - 1
  part = exam.questions[number]
  queue = Queue.new(part, exam.seed, number, exam.late_starts)
  paper = queue.check_at(part, position) else return queue.order[position]
  is_left_out = @shown_up.has(OnScreen { number, paper, is_check: true })
  if is_left_out { queue.order[position] } else { paper }
}

fn Model.find_sources(self) -> List<Size> {
  shown = @shown else return []
  answers = @questions[shown.number].answers
  papers: List<Size> = List.filled_by(answers.size, paper => paper)
  alike = papers.filter(paper => {
    answers[paper].stage is :marked and answers[paper].text == answers[shown.paper].text
  })

  marks = Set.of(alike.map(paper => answers[paper].carried.keys().sorted()))
  looks_new = shown.is_check or answers[shown.paper].stage is :new
  if looks_new and marks.size == 1 { alike.filter(paper => paper != shown.paper) } else { [] }
}

pub fn Model.opening_ticks(self) -> Set<Size> {
  shown = @shown else return Set()
  answers = @questions[shown.number].answers
  var ticks = Set<Size>()
  if not shown.is_check { ticks.add_all(answers[shown.paper].carried) }
  for source in @sources { ticks.add_all(answers[source].carried) }
  if answers[shown.paper].is_waiting_blank() { ticks.add(0) }
  ticks
}

// Follows the program to whatever it has moved on to.
pub fn Model.arrive(edit self, desk: Desk, screen: Str) {
  @shown = @find_answer(desk, screen)
  @sources = @find_sources()
  @ticks = @opening_ticks()
}

pub fn Model.toggle(edit self, id: Size) {
  shown = @shown else return
  if id >= @questions[shown.number].faults.size { return }
  if not @ticks.add(id) { _ = @ticks.swap_remove(id) }
}

// Comparing the program with the model

pub fn expect_screen(edit desk: Desk, model: Model) {
  screen = desk.screen()
  expect not screen.lower_ascii().contains("pupil") and not screen.contains(mismatch_warning)
  expect model.find_answer(desk, screen) == model.shown
  shown = model.shown else {
    expect screen.contains(
      "{model.finished_count()} of {model.paper_count()} papers are fully marked"
    )
    return
  }

  part = model.questions[shown.number]
  answer = part.answers[shown.paper]
  if shown.is_check {
    expect answer.has_agreed is none
      and not answer.text.is_empty()
      and not model.shown_up.has(shown)
  } else {
    expect screen.contains("({answer.stage.name.replace("_", " ")})")
  }

  expect screen.contains(same_text_line) == not model.sources.is_empty()
  expect screen.contains("Score {part.score(model.ticks)}/{part.maximum}")
  for id, fault in part.faults {
    row = "{id} [{if model.ticks.has(id) { "x" } else { " " }}]  -{fault.cost} {fault.name}"
    tally = " {part.answers.count(other => other.carried.has(id))} so far"
    expect screen.lines().any(line => line.contains(row) and line.contains(tally))
  }
}

pub fn expect_folder(desk: Desk, model: Model) {
  for number, part in desk.saved_exam().questions {
    wanted = model.questions[number]
    expect wanted.faults == part.deductions.map(saved => {
      Fault { name: saved.fault, cost: saved.cost, comment: saved.comment }
    })

    expect wanted.answers == part.answers.map(saved => ModelAnswer {
      text: saved.text,
      carried: saved.carried,
      stage: match saved.status {
        :unseen => :new
        :sent_back(_) => :second_look
        :marked => :marked
      },
      has_agreed: saved.check.map(check => check is :agreed),
    })

    for paper, answer in wanted.answers {
      expect part.score(paper)
        == if answer.stage is :marked { wanted.score(answer.carried) } else { none }
    }
  }

  expect desk.feedback() == model.files
}
