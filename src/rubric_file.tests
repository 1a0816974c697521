fn problem_in(text: Str) -> Text {
  _ = parse(text) catch e { return e.message }
  "no problem"
}

test "questions and their deductions are read in order" {
  text =
    "\u{feff}# Ice\r\nQ1 (4) Why (not)?\r\n  -2 No density | Say a|b.\r\n-0\tUntidy\r\n\r\nQ2 (0)"
  expect parse(text) == [
    Section {
      name: "Q1",
      maximum: 4,
      prompt: "Why (not)?",
      deductions: [
        Deduction { fault: "No density", cost: 2, comment: "Say a|b." },
        Deduction { fault: "Untidy", cost: 0 },
      ],
    },
    Section { name: "Q2", maximum: 0, prompt: "" },
  ]
}

test "a question's name may have brackets" {
  expect parse("2(1) (a) (3) Solve (4)")
    == [Section { name: "2(1) (a)", maximum: 3, prompt: "Solve (4)" }]
}

test "a line that starts with # is a note, even if it looks like a question" {
  expect parse("Q1 (4)\n#2 (3) Why?\n-1 Vague") == parse("Q1 (4)\n-1 Vague")
}

test "a rubric with only CR between its lines is read as one line" {
  expect parse("Q1 (4) Why?\r-1 Vague\rQ2 (3)")
    == [Section { name: "Q1", maximum: 4, prompt: "Why?\r-1 Vague\rQ2 (3)" }]
}

test "points are whole numbers that aren't negative" {
  bad = each("1.5", "-1", "two", "", "99999999999999999999")
  expect problem_in("Q1 ({bad}) Why?").starts_with("line 1: expected a question")
  expect problem_in("Q1 (4)\n-{bad} Vague").starts_with("line 2: expected a whole-number cost")
}

test "other mistakes are explained" {
  expect problem_in("# nothing") == "it has no questions"
  expect problem_in("-1 Vague") == "line 1: a deduction needs a question above it"
  expect problem_in("Q1 (1)\n\nq1 (2)") == "line 3: there's already a question called q1"
  expect problem_in("Q1 (1)\n-1 | No fault").starts_with("line 2: expected a whole-number cost")
}

test "no text causes a panic" (heading: Text, deduction: Text) {
  _ = problem_in(heading)
  _ = problem_in("Q1 (1)\n-{deduction}")
}

table Word | text: Str {
  plain    | "é"
  absolute | "|x|"
  given    | "P(A|B)"
  opening  | "|x"
  closing  | "x|"
  double   | "||"
  bar      | "|"
}

table Gap  | text: Str {
  space    | " "
  tab      | "\t"
  spaces   | "  "
  no_break | "\u{a0}"
}

type FaultWord = Word where it is not :bar

test "a fault and a comment are read as they were written, if the fault has no bar on its own" (
  first: FaultWord,
  rest: List<(Gap, FaultWord)>,
  gap: Gap,
  comment_words: List<(Gap, Word)>?,
) {
  fault = first.text + rest.map(((before, word)) => before.text + word.text).join("")
  comment = (comment_words else []).map(((before, word)) => before.text + word.text).join("")
  ending = if comment_words is none { "" } else { "{gap.text}|{comment}" }
  expect parse("Q1 (4)\n-1 {fault}{ending}")[0].deductions
    == [Deduction { fault, cost: 1, comment: unicode.trim(comment) }]
}
