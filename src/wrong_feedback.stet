// Works out which files in feedback/ are wrong, from the exam and the names that are there.
// folder.stet does the reading and the removing. A file can be wrong in these ways:
// - It's *outdated* if it's the table or a paper's sheet, and isn't what the marks now give.
// - It's *withheld* if it's the sheet of a paper that isn't fully marked, or the table when none
//   is.
// - It's an *old sheet* if the program wrote it for a paper that the exam doesn't have.
// Only the first two can follow from a change, since a paper is never taken out. All three can
// follow from putting back an earlier marks.json.
import ./exam { Exam }
import ./feedback { File }
import ./file_names

// The files that are there, and that a change from `was` to `now` makes wrong.
pub fn after_change(present: Set<Text>, was: Exam, now: Exam) -> List<Text> {
  right = Set.of(feedback.files(now))
  wrong = feedback.files(was).filter(file => present.has(file.name) and not right.has(file))
  wrong.map(file => file.name)
}

// The files that are there, and are withheld.
pub fn withheld(present: Set<Text>, exam: Exam) -> List<Text> {
  feedback.withheld_names(exam).filter(name => present.has(name))
}

// What `f` does about one file. Only its contents can tell an old sheet from one of the teacher's.
pub type Step = remove_withheld(name: Text) | write(File) | remove_if_old_sheet(name: Text)

// All that `f` does to put feedback/ right. It writes nothing unless a paper is fully marked.
pub fn steps_to_mend(present: Set<Text>, exam: Exam) -> List<Step> {
  claim every step in result {
    if step is :write(file) { feedback.files(exam).has(file) }
  }

  var steps = List<Step>(), others = copy present
  for name in withheld(present, exam) {
    _ = others.swap_remove(name)
    steps.push(:remove_withheld(name))
  }

  if exam.finished_count() > 0 {
    for file in take feedback.files(exam) {
      _ = others.swap_remove(file.name)
      steps.push(:write(file))
    }
  }

  for name in present {
    if others.has(name) and file_names.paper_in(name) is not none {
      steps.push(:remove_if_old_sheet(name))
    }
  }

  steps
}
