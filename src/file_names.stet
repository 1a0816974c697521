// What the files in feedback/ are called, and what can be told from a file's name. A sheet's name
// is its paper's number and a slug of its student's name, as in 04-ann-lee.txt.
import unicode

pub const table_name = "totals.csv"

// This leaves room for the rest of a file's name within the usual 255 bytes.
const max_slug_bytes = 100

// The number keeps apart two names that have the same letters.
pub fn sheet_name(paper: Size, student: Str) -> Text { "{number_of(paper)}-{slug_of(student)}.txt" }

fn number_of(paper: Size) -> Text { (paper + 1).zero_pad(2) }

fn slug_of(student: Str) -> Text {
  var letters = ""
  for char in unicode.lower(student).chars {
    letters.push_char(if unicode.is_letter(char) or char.is_digit() { char } else { ' ' })
  }

  letters.first_bytes(max_slug_bytes).words().list().join("-")
}

data Parts { digits: Str, number: Int, slug: Str }

// Returns none unless the name has two or more digits, a hyphen, any text and ".txt".
fn parts_of(name: Str) -> Parts? {
  (digits, some(rest)) = name.cut('-') else return none
  if digits.size < 2 { return none }
  Parts { digits, number: try digits.parse_digits(10), slug: try rest.strip_suffix(".txt") }
}

// This is loose, and takes in a sheet that was renamed to "04-cy copy.txt", which may be all that's
// left of an earlier exam's marks. It only makes `load` refuse a folder, so a mistake loses
// nothing.
pub fn looks_like_feedback(name: Str) -> Bool { name == table_name or parts_of(name) is not none }

// Returns none unless some student's sheet would have exactly this name. This is strict, since a
// file that passes may be deleted.
pub fn paper_in(name: Str) -> Size? {
  parts = try parts_of(name)
  paper = try Size.of(parts.number - 1)

  // Making a slug of a slug changes nothing, so any text that it does change is no student's slug.
  is_slug = parts.slug == slug_of(parts.slug)
  if is_slug and parts.digits == number_of(paper) { paper } else { none }
}
