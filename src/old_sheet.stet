// Tells a sheet that the program once wrote from a file of the teacher's own, when no paper of the
// exam has that file's name. It reads the first lines that feedback.stet gives a sheet.
import unicode
import ./file_names { paper_in, sheet_name }

// Whether a file opens with a student's name and a total, and is called just what that student's
// sheet would be under some number.
pub fn is_sheet(name: Str, contents: [u8]) -> Bool {
  paper_in(name) is some(paper)
    and student_in(contents) is some(student)
    and name == sheet_name(paper, student)
}

// Returns none unless the file opens as a sheet does. An editor may have changed its line endings.
fn student_in(contents: [u8]) -> Str? {
  (above, some(below)) = contents.cut_bytes("\nTotal: ") else return none
  student = (try above.utf8()).trim_suffix("\r")
  if student.is_empty() or student != unicode.trim(student) { return none }

  // In a sheet, these are the total's score, an empty line and the first question's score.
  lines = below.split('\n')
  has_total = lines.first() is some(total) and is_score(total)
  has_question = lines.get(2) is some(line) and is_question_line(line)

  // A student's name can have line breaks, but so has the underlined title of a report of the
  // teacher's. So a name of several lines takes more evidence.
  is_one_line = not student.has('\n')
  if has_total and (is_one_line or has_question) { student } else { none }
}

// Such as "Q1: 3/4".
fn is_question_line(line: [u8]) -> Bool { line.cut_last(' ').1 is some(score) and is_score(score) }

// Such as "3/4".
fn is_score(text: [u8]) -> Bool {
  parts = text.trim_end().split('/').list()
  parts.size == 2 and parts.all(part => not part.is_empty() and part.all(byte => byte.is_digit()))
}
