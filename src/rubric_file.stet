// Reads a rubric, which has a heading for each question and a line for each of its deductions:
//
//     Q1 (4) Why does ice float?
//     -2 No density | Say that ice is less dense than water.
import unicode
import ./problem { Problem }
import ./question { Deduction, Points, parse_points }

pub data Section { name: Text, maximum: Points, prompt: Text, deductions: List<Deduction> = [] }

pub fn parse(text: Str) -> List<Section> {
  var sections = List<Section>()
  for index, raw in text.trim_prefix("\u{feff}").lines() {
    add_line(edit sections, unicode.trim(raw)) catch e {
      fail Problem { message: "line {index + 1}: {e.message}" }
    }
  }

  if sections.is_empty() { fail Problem { message: "it has no questions" } }
  sections
}

fn add_line(edit sections: List<Section>, line: Str) {
  if line.is_empty() or line.starts_with("#") { return }

  if line.strip_prefix("-") is some(rest) {
    if sections.is_empty() {
      fail Problem { message: "a deduction needs a question above it" }
    }

    deduction = parse_deduction(rest) else fail Problem {
      message: "expected a whole-number cost and a fault, as in: -2 No units | Give the units.",
    }

    return sections[sections.size - 1].deductions.push(deduction)
  }

  section = parse_heading(line) else fail Problem {
    message: "expected a question and its whole-number maximum, as in: Q1 (4) Why does ice float?",
  }

  if sections.any(other => unicode.name_key(other.name) == unicode.name_key(section.name)) {
    fail Problem { message: "there's already a question called {section.name}" }
  }

  sections.push(section)
}

// A name may have brackets of its own, as in "2(a) (3) Explain", so the maximum is the first
// number that has a space before its bracket.
fn parse_heading(line: Str) -> Section? {
  for at in 1..line.size {
    if line[at] != '(' or not line[at - 1].is_space() { continue }
    (inside, some(prompt)) = line[at + 1..].cut(')') else continue
    if not inside.bytes.any(byte => byte.is_digit()) { continue }
    maximum = try parse_points(inside)
    return Section { name: unicode.trim(line[..at]), maximum, prompt: unicode.trim(prompt) }
  }

  none
}

fn parse_deduction(line: Str) -> Deduction? {
  (before, comment) = cut_at_comment(line)
  cost = try before.words().first()
  fault = unicode.trim(before.trim_start()[cost.size..])
  if fault.is_empty() { return none }
  Deduction { fault, cost: try parse_points(cost), comment: unicode.trim(comment) }
}

// The comment starts at the first bar that stands alone. Any other is text, as in |x| or P(A|B).
fn cut_at_comment(line: Str) -> (Str, Str) {
  var previous: Char? = none
  for (at, char) in unicode.char_indices(line) {
    if char == '|' and previous is some(left) and left.is_space() {
      rest = line[at + 1..]
      if rest.chars.first() is not some(right) or right.is_space() { return (line[..at], rest) }
    }

    previous = char
  }

  (line, "")
}
