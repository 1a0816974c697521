// Exams for a Desk. Their students are called Pupil0, Pupil1 and so on.
import /src/answers_file
import /src/exam { Exam }
import /src/question { Deduction, Question }
import /src/rubric_file

pub const ice_rubric = """
  Q1 (5) Why does ice float?
  -1 Vague | Be exact.
  -2 No density | Mention density.
  Q2 (3) How fast?
  -1 Units
  """

// Takes the text of the two files.
pub fn exam_from(rubric: Str, answers: Str, seed: u32 = 7) -> Exam {
  {
    answers_file.parse(answers, rubric_file.parse(rubric), seed).exam
  } catch e {
    panic("{e.message}")
  }
}

// The two questions of `ice_rubric`, with these answers to the first.
pub fn ice_exam(texts: [Text], seed: u32 = 7) -> Exam {
  rows = List.filled_by(texts.size, paper => "Pupil{paper},\"{texts[paper]}\",speed #{paper}.\n")
  exam_from(ice_rubric, "student,Q1,Q2\n{rows.join("")}", seed)
}

// The two questions of `ice_rubric`, with answers that all differ.
pub fn class_of(size: Size, seed: u32 = 7) -> Exam {
  ice_exam(List.filled_by(size, paper => "ice #{paper}."), seed)
}

// Q1 alone, which is worth 4 and whose key 1 costs 2.
pub fn one_question(texts: [Str]) -> Exam {
  rows = List.filled_by(texts.size, paper => "Pupil{paper},{texts[paper]}\n")
  exam_from("Q1 (4) Why?\n-2 No density", "student,Q1\n{rows.join("")}")
}

// An earlier version could save any fault and cost under key 0. The first papers get the `marks`.
pub fn older_exam(texts: [Text], key_0: Deduction, marks: [Set<Size>]) -> Exam {
  deductions = [
    key_0,
    Deduction { fault: "No density", cost: 2 },
    Deduction { fault: "Vague", cost: 1 },
  ]
  var part = Question.new("Q1", "Why?", 4, deductions, texts)
  for paper, carried in marks { part.mark(paper, carried) }
  Exam.new(List.filled_by(texts.size, paper => "Pupil{paper}"), [part], 7)
}

// Four students, and one blank answer to each of the two questions of `ice_rubric`.
pub fn class_with_blanks(seed: u32 = 7) -> Exam {
  answers = """
    student,Q1,Q2
    Pupil0,ice #0.,speed #0.
    Pupil1,ice #1.,
    Pupil2,ice #2.,speed #2.
    Pupil3,,speed #3.
    """
  exam_from(ice_rubric, answers, seed)
}
