// The folder that an exam is marked in. One file there holds the answers, the rubric and the marks,
// so that a crash can't leave them out of step.
import io
import json
import ./exam { Exam }

fn marks_file(folder: Path) -> Path { "{folder}/marks.json" }

// Fails with `exists` if the folder already holds an exam.
pub fn create(folder: Path, exam: Exam) {
  io.make_folders(folder)
  io.save_new(marks_file(folder), json.encode(exam))
}

pub fn read_exam(folder: Path) -> Exam { json.decode_saved<Exam>(io.read(marks_file(folder))) }

// Two sittings would overwrite each other's marks, so the second fails with `busy`.
pub fn lock(folder: Path) -> io.Lock { io.lock("{folder}/", 0s) }

pub fn save(folder: Path, exam: Exam) { io.save(marks_file(folder), json.encode(exam)) }
