# Reviews

## 2027-01-06, of b6cc73c
I drove the built program in a terminal, and found two bugs. Both need marks.json to be replaced from outside the program.

These showed no bug:
- Random marking of 90 papers with 25 different texts, with two splits, a reprice, a restart and an update. Every copied mark and total agreed with a separate calculation from the saved marks.
- Copied ticks at a check, on a blank and through a split. Stray keys in forms, forms opened twice, pasted text, a short screen, 40 deductions, and a terminal that closes while marking.
- Twenty-two odd CSV files, names that look like paths or formulas, control characters in answers, and maximums of 0 and 2^56 - 1.
- A marks.json that's cut short or is a link, a folder that's reached by a link or moved while open, an update from a pipe, and totals.csv given as an update.
- 3,000 papers of ten questions, and answers of 1 MB. Each key that I timed took under 0.2 s.

In what follows, Q1 is worth 4, and its key 1 costs 2. Ann wrote "a" and Bo wrote "b".

### Bug 1: confirmed marks are lost without a word if marks.json is replaced after the last change
**Input.** Load the exam, and copy marks.json. Open it, and confirm both answers with key 1. With the sitting still open, put the copy back, as a restore or a sync would. Then do either of these:
1. Press `q`.
2. Press `f`, which is refused because marks.json "has changed since it was read". Do as NOTES.md says, and "move the file away to keep the sitting's marks". Wait five seconds, and press `f` and `q`.

**Right answer.** In 1, she's told that the marks aren't on the disk. Rule 6 says that a confirmed mark is never lost without her being told, and README.md says that such a sitting warns. In 2, the exam opens again with both papers at 2/4, as NOTES.md promises.

**What it did.** In both, the overview said "2 of 2 papers are fully marked", NOT SAVED never showed, and `q` exited with 0 and printed nothing. After 1, both answers were unmarked. In 2, `f` said "Wrote 2 sheets and the totals", but the folder was left with no marks.json, and `mark` said "can't open the exam". Moving the file away does work if she confirms another mark after it was replaced.

### Bug 2: after a restore from before an update, late papers' old sheets stay for good
**Input.** Mark both papers, press `f`, quit, and copy marks.json. Update with "De" (misspelt) and then "Cy". Confirm both at 4/4, press `f` and quit. A paper can't be taken out, so put the copy back while the exam is closed, as README.md allows. Open it, press `f` and quit. Update with "Cy" and then "Dee", open it and press `f`. Then give both key 1, and press `f` again.

**Right answer.** Cy has no sheet while he's withheld (rule 3), and then just one, with 2/4. README.md says that after a restore, the overview warns "if any feedback doesn't match the marks". Its one exception is for names or rows that were edited inside marks.json, and none was.

**What it did.** The first `f` after the restore took the warning down, and left 03-de.txt and 04-cy.txt. While totals.csv had Cy as "withheld", 04-cy.txt said "Total: 4/4". At the end there were six sheets for four students: Cy had 03-cy.txt with 2/4 and 04-cy.txt with 4/4. Opening the exam again gave no warning, so she could hand out the wrong one.

### For the owner to decide
I saw each of these. The first five follow from README.md or NOTES.md.
- **Should a check open with its own mark ticked?** When three students wrote the same, the check opened with the agreed ticks. So Enter alone agrees, and "Checks agreed" overstates her consistency on a short-answer question.
- **Should two blanks differ under "Same text as an answer that you've marked."?** I gave one blank key 1 alone, for 2/4. The other opened with that line and keys 0 and 1, and Enter gave it 0/4.
- **Should a check come straight after its own second look?** In a class of three, give answer 1 key 1, split that key while on answer 2, and confirm both. The next "new" answer is the one just confirmed, and it counts as a check. Only a check that's on the screen during the split is left out.
- **Should an update say when it matches a name by another spelling?** A late paper by "Gross" filled in the blank answer of "Groß", and printed only "line 2, Q1: filled in". The other way round, "IŞIK" became a second paper beside "Işık".
- **Should a rubric line such as `#2 (3) …` be a note?** Its deductions went to the question above. `load` reported only that the column "#2" won't be marked.
- **Should copied ticks always be in sight?** With ten deductions on 24 rows, a copied key 9 was below the list's fold. Every box on the screen was empty, and only "Score 8/9" showed that something was ticked.
- **Is an answer of only a zero-width space blank?** It shows as an empty box without "(blank)", and opens at 4/4.
