#!/bin/sh
# Updates an exam of 5,000 papers in the built program, PROGRAM, with every answer changed and as
# many papers again. No line of the refusal or the report may be cut off.
set -eux

# Prints a file of $1 papers, whose five answers each repeat the sentence $2.
answers() {
  awk -v papers="$1" -v sentence="$2" 'BEGIN {
    for (i = 0; i < 15; i++) text = text sentence
    for (i = 0; i < 5; i++) cells = cells "," text
    print "student,Q1,Q2,Q3,Q4,Q5"
    for (i = 0; i < papers; i++) print "Pupil " i cells
  }'
}

expect_refusal() {
  status=0
  "$PROGRAM" update exam late.csv 2> refusal || status=$?
  test $status -eq 1
}

answers 5000 "A sentence that is cut " > answers.csv
answers 10000 "A sentence of the answer. " > late.csv
printf 'Q%s (5) Why?\n' 1 2 3 4 5 > rubric.txt

expect_refusal
test ! -e exam

"$PROGRAM" load exam answers.csv rubric.txt
cp exam/marks.json loaded
expect_refusal
test "$(grep -o 'line [0-9]*, Q' refusal | wc -l)" -eq 25000

"$PROGRAM" update exam late.csv --replace --dry-run > dry
cmp exam/marks.json loaded

"$PROGRAM" update --replace exam late.csv > report
test "$(grep -c '^line ' report)" -eq 30000
test "$(tail -n 1 report)" = "Added: 5000. Filled in: 0. Replaced: 25000. Feedback files removed: 0."
echo "Dry run: nothing was changed." | cat report - | cmp - dry

test "$("$PROGRAM" update exam late.csv)" = "Nothing to update."
