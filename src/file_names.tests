test "any name makes a short file name that stays in its folder" (student: Text) {
  name = sheet_name(0, student.repeat(50))
  expect name.size <= 255 and name.starts_with("01-") and not name.contains("/")
  expect looks_like_feedback(name) and paper_in(name) == 0
}

test "a name that no sheet would have may still look like feedback" {
  for name in ["04-cy copy.txt", "04-Cy.txt", "004-cy.txt", "00-cy.txt", "totals.csv"] {
    expect looks_like_feedback(name) and paper_in(name) is none
  }

  for name in ["4-cy.txt", "04-cy", "04.txt", "cy-04.txt"] {
    expect not looks_like_feedback(name) and paper_in(name) is none
  }
}
