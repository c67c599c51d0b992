# Notes

## Open questions about the spec
- **Should a grade's name be allowed to begin with `#`?** It is, as in `grades: F 0,#1 90`. But with
  a space for that comma, `#1 90` is a comment, so the file is accepted without that grade. Rules 11
  and 12 clash there, and 11 wins. Refusing such names would make both hold.
- **Should other separators between grades be refused?** `grades: A 70/B 60/F 0`, or the same with
  full-width commas, is still one grade, and nobody is flagged, since `70/B` doesn't read as a mark.
- **Should the CSV protect names from Excel?** They're written as they are, with no byte-order mark,
  so Excel may turn the grade 2:1 into a time and the student 00123 into 123, and garble Zoë. A ' in
  front and a byte-order mark would stop that, but a gradebook that imports the file would get them.
- **Should a grade that a tie decided be flagged?** Two students with 69.5 get 70 and 69 by the order
  of their lines, even if an A starts at 70. There's a note, but no `!`, since no form decided it.
- **Which other spellings are the same name?** `Işık` and `IŞIK` count as two students, and so do
  names that differ by a zero-width character. Merging them could refuse two real people.
- **In a team, is a line that begins `grades:` and has another colon a student or a misplaced
  setting?** `grades: Ann: 1 0` could be either. It's a student if it has no comma and ends in a
  colon, a space and a form. Otherwise it's the setting. So a misplaced `grades: Pass: 0` is a
  student, and gets a correct form blamed for its count.
- **Which lines are a top mark that can't be read?** An `out of` with a bad number, or, if there's
  no `out of`, a line whose letters begin that way, such as `out of 200` or `outof: 200`. After any
  other slip, such as `top: 200`, the grades are judged against 100.

## Rules that must always hold
1. My team's marks average exactly to the team's mark.
2. My mark is within the limits, on the marking scale and on the marking step.
3. What I say about myself never counts, toward a mark or a flag.
4. Multiplying all my ratings by the same positive number changes nobody's mark or flag.
5. I never get a lower mark than a teammate who was rated below me.
6. My grade is flagged exactly when leaving out one person's form would change it.
7. What I call my grades changes nobody's mark, and not who is flagged.
8. When my file is refused, no earlier line has a mistake, apart from README.md's four exceptions.
9. Unless someone's target is past a limit in the report, my mark is less than a step from my
   target.
10. A teammate with the same score as mine is at most a step from my mark.
11. Adding a comment to a line that has a colon changes nothing that's printed.
12. If I leave out any of the commas between my grades, keeping a space there, the file is refused,
    unless a `#` after that space begins a comment.
13. A setting in the wrong place never gets me told to change a mark.

## Other rules
- A missing form counts as rating every teammate equally. It pulls the team toward its mark, and the
  student who didn't hand it in isn't penalized.
- Points that hit a limit go to the teammates who aren't at a limit, in equal amounts. So a
  student's own form can move their mark, and the check without each rater includes it.
- If equally rated students can't have equal marks, the exact average comes first. The odd step goes
  to the one who's listed first, and the report says so.
- If no marks on the step can average to the team's mark, as with 67.5 for three students and a step
  of 1, the file is refused. The team's mark is never rounded.
- A grade is a band of marks that the instructor names. If there are no bands, each mark is its own
  grade, so any change is flagged.
- A limit that falls between steps is rounded toward the team's mark.
- A team's mark may be between steps if the team's total isn't, as with 67.5 for two and a step of 1.
- Ratings can't move marks in a team of one or two, since each rater has at most one teammate.
- Marks, limits and the step run from 0 to 1,000,000, with up to four decimal places. Ratings have
  no limit on their size or places, but take no sign, exponent or decimal comma.
- A student's name may appear only once in a file, and so may a team's, whatever its case.
- Any kind of space separates words, and names that differ only in the kind or length of their
  spaces are the same. A no-break or a wide space inside a name is printed as it was written.
- A student can't have the name of a setting, or one whose first word is "team" or begins with `#`.
- The file has to be UTF-8, and control characters, including text direction marks, are refused,
  even in a comment. Tabs are allowed, and so is any white space at either end of a line, or before
  the space that begins a comment.
- A byte-order mark at either end of any line is ignored, so files that have one can be joined.
- A file that isn't UTF-8 is refused as a whole, with no line, whatever else is wrong with it.
- A file with no team has that mistake on its last line, and a missing limit is one on the first
  team's line.
- A team whose size is in doubt isn't refused for having no students. A repeated name casts doubt on
  the team where it's repeated, and not on an earlier team that has it.
- If a setting is repeated above the teams, earlier lines are judged against the first of the two.
- Flags don't change the exit code.
- In the CSV, a name that a spreadsheet would run as a formula gets a ' in front.
