// The whole exam. This is the only place that holds the students' names, and only `outcome` and
// `encode` give them out, and `rows_of` looks them up. package.stet limits who may call those.
import json { Json }
import unicode
import ./question { Deduction, Points, Question }

// `seed` decides the order in which the answers are marked.
pub type Exam {
  students: List<Text>,
  pub readonly questions: List<Question>,
  pub readonly seed: u32,
  // For each update that added papers, the row of its first.
  pub readonly late_starts: List<Size> = [],
}
  // Each question has one answer for each student, in the same order.
  claim every part in @questions { part.answers.size == @students.size }
  // There's always something to show, even in an exam that was read from an edited file.
  claim @students.size > 0 and @questions.size > 0
  claim every part in @questions { part.deductions.size > 0 }
  claim every start in @late_starts { 0 < start < @students.size }
  claim every at in 1..@late_starts.size { @late_starts[at - 1] < @late_starts[at] }

// This isn't `pub`, or any module could read the names by encoding an exam.
Exam is Json { is_saved = true }

pub fn Exam.encode(self) -> Text { json.encode(self) }

pub fn Exam.decode(saved: [u8]) -> Exam {
  claim if succeeds {
    every part in result.questions { part.offers_no_credit() }
  }

  var exam = json.decode_saved<Exam>(saved)
  for edit part in exam.questions { part.restore_no_credit() }
  exam
}

pub fn Exam.new(take students: List<Text>, take questions: List<Question>, seed: u32) -> Exam {
  require students.size > 0 and questions.size > 0
  require every part in questions {
    part.answers.size == students.size and part.deductions.size > 0
  }

  claim result.students == old students and identical(result.questions, old questions)

  Exam { students, questions, seed }
}

pub fn Exam.paper_count(self) -> Size { @students.size }

pub type Change =
  | mark(paper: Size, carried: Set<Size>)
  | record_check(paper: Size, carried: Set<Size>)
  | reprice(id: Size, cost: Points)
  | split(id: Size, first: Deduction, second: Deduction)
  | add(Deduction)

// The named question has had just that change, and the rest of the exam is as it was.
pub spec fn is_applied(before: Exam, after: Exam, number: Size, change: Change) -> Bool {
  after.students == before.students
    and after.seed == before.seed
    and after.questions.size == before.questions.size
    and number < before.questions.size
    and is_change(before.questions[number], after.questions[number], change)
    and every other, part in before.questions {
      if other != number { identical(after.questions[other], part) }
    }
}

spec fn is_change(before: Question, after: Question, change: Change) -> Bool {
  match change {
    :mark(paper, carried) => question.is_mark(before, after, paper, carried)
    :record_check(paper, carried) => question.is_check_recorded(before, after, paper, carried)
    :reprice(id, cost) => question.is_reprice(before, after, id, cost)
    :split(id, first, second) => question.is_split(before, after, id, first, second)
    :add(deduction) => question.is_addition(before, after, deduction)
  }
}

pub fn Exam.apply(edit self, number: Size, change: Change) {
  require number < @questions.size
  claim is_applied(old self, self, number, change)

  // No change rewrites what a student wrote, or passes off an answer as marked that wasn't.
  claim every paper, before in (old @questions)[number].answers {
    after = @questions[number].answers[paper]
    after.text == before.text
      and if after.is_marked() and not before.is_marked() {
        change is :mark(marked, _) and marked == paper
      }
  }

  edit part = @questions[number]
  match change {
    // allow(slow-guard): an answer carries only a few deductions.
    :mark(paper, carried) => part.mark(paper, carried)
    :record_check(paper, carried) => part.record_check(paper, carried)
    :reprice(id, cost) => part.reprice(id, cost)
    :split(id, first, second) => part.split(id, first, second)
    :add(deduction) => part.add_deduction(deduction)
  }
}

// Everyone keeps their row and their name, and each question has had only what an update may do.
pub spec fn is_updated(before: Exam, after: Exam, may_replace: Bool) -> Bool {
  after.seed == before.seed
    and after.students.size >= before.students.size
    and (every paper, student in before.students { after.students[paper] == student })
    and after.questions.size == before.questions.size
    and every number, part in before.questions {
      question.is_updated(part, after.questions[number], may_replace)
    }
}

// Returns each name's row in the class list, or none if it isn't there.
pub fn Exam.rows_of(self, names: [Text]) -> List<Size?> {
  var rows = Map<Text, Size>()
  for row, student in @students { rows[unicode.name_key(student)] = row }
  names.map(name => rows.get(unicode.name_key(name)))
}

// Puts one update's new papers at the end of the class list. `texts` has a row for each student,
// with an answer for each question.
pub fn Exam.add_papers(edit self, students: [Text], texts: [List<Text>]) {
  require texts.size == students.size
  require every row in texts { row.size == @questions.size }
  claim @students == old @students + students and @seed == old @seed
  claim @questions.size == (old @questions).size
  claim every number, part in old @questions { question.is_extended(part, @questions[number]) }

  if students.is_empty() { return }

  @late_starts.push(@students.size)
  @students.extend(students)
  for number, edit part in @questions { part.add_answers(texts.map(row => row[number])) }
}

// This isn't a `Change`, since nothing that's done on the screen may rewrite an answer.
pub fn Exam.correct(edit self, number: Size, paper: Size, text: Str) {
  require number < @questions.size

  @questions[number].correct(paper, text)
}

pub spec fn Exam.is_fully_marked(self, paper: Int) -> Bool {
  every part in @questions {
    part.answers.get(paper) is some(answer) and answer.status is :marked
  }
}

// The papers that are fully marked, in the order of the class list.
pub spec fn Exam.finished_papers(self) -> [Int] {
  range_list(0, @students.size).filter(paper => @is_fully_marked(paper))
}

fn Exam.is_finished(self, paper: Size) -> Bool {
  require paper < @students.size

  @questions.all(part => part.answers[paper].is_marked())
}

pub fn Exam.finished_count(self) -> Size {
  claim result == @finished_papers().size

  // The teacher is told that all of them are done only when no answer is waiting.
  claim (result == @students.size) == every paper in 0..@students.size { @is_fully_marked(paper) }

  var count = 0
  for paper in 0..@students.size {
    if @is_finished(paper) { count += 1 }
  }

  count
}

// All that the interface can learn from an exam is the same whatever the names are, and stays so
// through any change. Nothing calls this.
pub fn names_make_no_difference(
  take one: Exam,
  take names: List<Text>,
  number: Size,
  change: Change,
) -> ProofOnly<Bool> {
  require names.size == one.students.size, number < one.questions.size
  claim result

  var other = Exam { ..one, students: names }
  spec was_alike = look_alike(one, other)
  one.apply(number, change)
  other.apply(number, change)
  proof_only(was_alike and look_alike(one, other))
}

spec fn look_alike(one: Exam, other: Exam) -> Bool {
  identical(one.questions, other.questions)
    and one.seed == other.seed
    and one.paper_count() == other.paper_count()
    and one.finished_count() == other.finished_count()
}

// `scores` has one for each question.
pub data Grade { scores: List<Points>, total: i128 }

// `grade` is none while it's withheld.
pub data Outcome { student: Text, grade: Grade? }

// A grade is released when every part of the paper is marked, and never before.
pub spec fn Exam.has_outcome(self, paper: Int, outcome: Outcome) -> Bool {
  0 <= paper < @students.size
    and outcome.student == @students[paper]
    and (outcome.grade is not none) == @is_fully_marked(paper)
    and if outcome.grade is some(grade) {
      grade.total == grade.scores.sum()
        and grade.scores.size == @questions.size
        and every number, part in @questions {
          grade.scores[number] == part.deserved(part.answers[paper].carried)
        }
    }
}

pub fn Exam.outcome(self, paper: Size) -> Outcome {
  require paper < @students.size
  claim @has_outcome(paper, result)

  Outcome { student: @students[paper], grade: @grade(paper) }
}

fn Exam.grade(self, paper: Size) -> Grade? {
  require paper < @students.size

  var grade = Grade { scores: [], total: 0 }
  for part in @questions {
    score = try part.score(paper)
    grade.scores.push(score)
    grade.total += score
  }

  grade
}
