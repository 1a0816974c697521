test "a file is a sheet only if it opens with a name and a total, and is called after that name" {
  for text in ["Cy\nTotal: 4/4", "CY!\nTotal: 0/12\nWell done", "Cy\r\nTotal: 4/4\r\n"] {
    expect is_sheet("04-cy.txt", text) and is_sheet("2026-cy.txt", text)
    for name in ["4-cy.txt", "004-cy.txt", "00-cy.txt", "04-Cy.txt", "04-de.txt", "04-cy"] {
      expect not is_sheet(name, text)
    }
  }

  for total in ["", "4", "4/", "a/4", "4/4/4", "4/4 pupils"] {
    expect not is_sheet("04-cy.txt", "Cy\nTotal: {total}\n")
  }

  for above in ["Cy\n", "\nCy", "Cy\nWent well", "Cy\n=="] {
    expect not is_sheet("04-cy.txt", "{above}\nTotal: 4/4\n\nWent well\n")
  }

  expect not is_sheet("04-.txt", "\nTotal: 4/4\n")
  expect is_sheet("04-cy-lee.txt", "Cy\nLee\nTotal: 4/4\n\nQ 1: 4/4\n")
}
