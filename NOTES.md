# Notes

## Rules that must always hold
1. My team's marks average exactly to the team's mark, whatever the instructor decides.
2. My mark is within the limits, on the marking scale and on the marking step, even if it's fixed.
3. What I say about myself never counts, toward a mark or a flag.
4. Multiplying all my ratings by the same positive number changes nobody's mark or flag.
5. I never get a lower mark than a teammate who was rated below me, unless one of us is fixed.
6. My grade is flagged exactly when leaving out one person's form would change it, with the fixed
   marks held.
7. What I call my grades changes nobody's mark, and not who is flagged.
8. When my file is refused, no earlier line has a mistake, apart from README.md's four exceptions.
9. Unless my team has a fixed mark, or someone's target is past a limit or below a pass mark that
   protects the team, my mark is less than a step from my target.
10. A teammate with the same score as mine is at most a step from my mark, unless one of us is
    fixed.
11. Adding a comment to a line that has a colon changes nothing that's printed.
12. If I leave out any of the commas between my grades, keeping a space there, the file is refused.
13. A setting in the wrong place never gets me told to change a mark, even if a control character
    hides it.
14. A mark that I fix is exactly what I wrote.
15. Fixing a mark at what it would be anyway changes nobody's mark.
16. Raising a fixed mark never raises a teammate's.
17. The ratings on a form that I set aside change no score, mark or flag.
18. Ratings never turn my pass into a fail: if my team's mark reaches the pass mark, as rounded up
    to the step, so does mine, unless it's fixed.
19. Setting a pass mark changes nobody's mark in a team where everyone already reaches it.
20. If I reach the pass mark, I never have the same grade as a student who doesn't.
21. If I would pass with no ratings and the same fixed marks, then I pass, or a note says so.

## Other rules

### Marks
- Marks, limits and the step run from 0 to 1,000,000, with up to four decimal places. Ratings have
  no limit on their size or places, but take no sign, exponent or decimal comma.
- A limit that falls between steps is rounded toward the team's mark.
- Ratings can't move marks in a team of one or two, since each rater has at most one teammate.
- A student who loses the odd step to a teammate with the same score has a note, and that tie gives
  no flag. A tie that only arises without one form has no note, so the order of the lines can decide
  whether a student is flagged.
- A pass mark that's only above the top mark once it's rounded is accepted, and no team reaches it.
- A mark that's at a limit, or at a pass mark that protects its team, has that note even if it's
  fixed. In a team that's below the pass mark, nobody has the note `at the pass mark`.

### Decisions
- A decision may stand between two students' lines, but a team with only decisions has no students.
- A colon ends a line's first word, as a space does, so `moderate: mark 72, viva` is a decision that
  names nobody.
- If `17` is listed above `17: Ann`, a decision is always about `17`, so the other can't be
  moderated until one of them is renamed.
- In a reason, tabs and runs of spaces become one space. One that has a ` #` ends there, with no
  warning.
- A confirmed mark that's off the step or outside the limits isn't a mistake. It just lapses.
- The totals that are offered for a team's fixed marks keep those marks within the limits, and the
  others at or above any pass mark that protects it. So in a team of three on 52, with a pass mark
  of 50, one mark can be fixed at 56 at most, unless the mark of whoever is to fail is fixed too. If
  only one total would work, it's given twice, as in `must total 201 to 201`.

### Text and names
- The file has to be UTF-8, or it's refused as a whole, with no line, whatever else is wrong with
  it.
- Control characters, including text direction marks, are refused, even in a comment. Tabs are
  allowed, and so is any white space at either end of a line, or before the space that begins a
  comment. A byte-order mark at either end of any line is ignored, so files can be joined.
- Any kind of space separates words. A no-break or a wide space inside a name is printed as it was
  written.
- A student's name may appear only once in a file, and so may a team's. Names are the same if they
  differ only in case, or in the kind or length of their spaces. But `Işık` and `IŞIK` are two
  students, and so are names that differ by a zero-width character.
- A student can't have the name of a setting, or one whose first word is "team" or "moderate", or
  begins with `#`.
- A `#` before a line's first colon is part of a name, so `team Red 67 # was: 62` is the team
  "Red 67 # was" on 62.
- Only commas separate grades. `grades: A 70/B 60/F 0` is one grade, and so are the same with
  full-width commas and `grades: A 70% B 60% F 0`.
- In a team, a line that begins `grades:` and has another colon is a student if it has no comma and
  ends in a colon, a space and a form, as `grades: Ann: 1 0` and `grades: Pass: 0` do. Otherwise
  it's a misplaced setting.

### Mistakes
- A file with no team has that mistake on its last line, and a missing limit is one on the first
  team's line. A decision with no colon, or above the first team, is one on its own line.
- If a setting is repeated above the teams, earlier lines are judged against the first of the two.
- A top mark that can't be read is an `out of` with a bad number, or, if there's no `out of`, a line
  whose letters begin that way, such as `out of 200` or `outof: 200`. After any other slip, such as
  `top: 200`, the grades and the pass mark are judged against 100.
- Grades that are out of order, and have none at the pass mark, are refused for their order.
- Below the first heading, only a line with a setting's name and a colon, or with a control
  character, is taken for a misplaced setting. `step 0.5` there is a line that can't be read, so an
  earlier team's mark is still judged.
- A team whose size is in doubt isn't refused for having no students. A repeated name casts doubt on
  the team where it's repeated, and not on an earlier team that has it.
- Any other mistake on a decision's line is reported ahead of a second action there, even a wrong
  total of fixed marks. But if the team's first second action is on another line, it goes ahead of
  that total, and of an indivisible mark.

### Output
- Flags don't change the exit code.
- In the CSV, a name or a part of a reason that a spreadsheet would run as a formula gets a ' in
  front, and other names are written as they are. A row that has such a cell, or a semicolon, as
  between two notes, has every cell in quotes. There's no byte-order mark.
