// The state of the interface, and what the teacher can do to it. It knows nothing about keys, the
// screen or the disk.
import ./exam { Exam }

pub type App {
  pub readonly exam: Exam,
  // The question that's being marked, or is selected in the overview.
  pub readonly number: Size,
}

pub fn App.new(take exam: Exam) -> App {
  number = exam.questions.find_where(part => part.waiting_count() > 0) else 0
  App { exam, number }
}

pub fn App.select_question(edit self, number: Size) { @number = number }
