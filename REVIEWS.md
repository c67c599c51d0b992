# Reviews

## 2027-01-07, of d4f4489
**No bug was found.** Some known gaps could hurt a user, and are listed below for the owner.

### What was tried
- About 20,000 generated teams, against a separate model in exact fractions that follows README.md's
  steps. They had pass marks, decisions, blanks, ties, and odd steps and top marks. Every mark,
  score, flag, note, heading and "must total" range agreed.
- 20,000 files with one to three random slips. None crashed, and a comment at the end of each line
  changed nothing. Those with no pass mark printed as they did before that ticket, apart from the
  CSV's quoting and the list of settings in one message.
- By hand: the edges of the pass mark, extreme numbers, names and reasons in other scripts or like
  formulas, lines that resemble headings or decisions, and files that were doubled or cut short.
  Also links, a slow pipe, the program's own output as its input, and a full disk.
- Size: 100,000 students in teams of five took 1.1 s, and a million 10 s. A team of 500 took 59 s
  with whole ratings, but 224 s with ratings such as 33.333333333333336, where README.md says "up
  to a minute". That isn't counted as a bug, since no real team is so large. A team of 100 with such
  ratings took 0.5 s.

### Gaps for the owner to decide
README.md or NOTES.md names each of these. The worst is first. The examples have `max up: 10`,
`max down: 15` and a step of 1.

1. **Ratings can still turn a pass into a fail, in a team whose own mark is below the pass mark.**
   The ticket's "never" has no such exception. With `pass mark: 50`:

       team Red: 48
       Ann: - 5 5
       Bob: 5 - 5
       Cy: 6 4 -
       moderate Cy: mark 38, absent

   Ann gets 58 and Bob 48. Without the absent Cy's form, both get 53. Bob is flagged, but the
   heading and notes don't mention the pass mark. (NOTES.md, first open question.)
2. **A team on exactly the pass mark as written loses its protection if that's between steps.** With
   `pass mark: 49.5`, in a team of four on 49.5, the student who's listed first gets 50 if nobody
   hands in a form. If the other three rate them 0, they get 35, with no flag, and nothing says that
   the pass mark became 50 and so doesn't apply.
3. **A fixed mark within the limits can be refused, without the pass mark being named as the
   cause.** With `pass mark: 50`, in a team of three on 52, whose limits are 37 to 62,
   `moderate Ann: mark 60, led` gets "its fixed marks must total 37 to 56". (NOTES.md, second open
   question.)
4. **The pass mark and the grades can disagree, with no warning.** With `pass mark: 50` and
   `grades: A 70, B 60, D 30, F 0`, the team in 1, without its decision, has Ann on 53 with no flag,
   though she'd get 48 without Cy's form. With `step: 0.5`, `pass mark: 49.5` and
   `grades: P 50, F 0`, a student is shown as `49.5  F  at the pass mark`.
5. **Part of a reason can be lost, with no warning.**
   `moderate Cy: mark 50, see ticket #42 and email` is recorded as `fixed (see ticket)`.

Earlier tickets settled these two as built, and they still give a wrong result with no warning:
- `team Red 58 # was: 62` and `team Red: 58# was: 62` are both marked from 62.
- `grades: A 70/B 60/F 0`, or the same with full-width commas, is one grade, so nobody is flagged.

## 2027-01-07, of a7f8493
**No bug was found.** This review looked where the one above didn't, and adds some gaps to its list.

### What was tried
- The cases of every earlier ticket. All still hold, apart from the one whose CSV quoting the last
  ticket changed.
- 8,814 single slips in one file: a character dropped, swapped, changed or added at each place, and
  each line dropped, doubled, joined or moved. I looked at which ones change a mark without being
  refused, and which get an earlier line blamed. None broke a rule in README.md or NOTES.md.
- 3,000 generated teams, each compared with itself. With quotes, colons, signs, keywords and
  invisible characters in every name and reason, the CSV read back the same, and no cell began like
  a formula. Setting a form aside gave the mark that its flag foretold, and taking out the decisions
  gave the `was` mark. Listing the team backward changed no mark, unless a tie was noted.
- About 50 command lines, with odd options and file names, named pipes and closed streams. Also
  input from a terminal, non-blocking pipes, stopping and resuming, a limit on the output's size, a
  file replaced while it's read, and files in UTF-16 or Windows-1252.
- Other kinds of size: 1,000 grades, a step of 0.0001, 300 teams of 30, a team of 300 with few or no
  ratings, ratings of 10,000 digits, long reasons, and large files with no line ends or headings.
  None took 5 s.

### Gaps for the owner to decide
An owner could fairly have wanted each of these, but each could hurt a user. The worst is first. The
examples have `max up: 10`, `max down: 15`, a step of 1 and `grades: A 70, B 60, C 50, F 0`.

1. **A flag that nobody has seen can be shown as confirmed.** A confirmation is of the mark alone.

       team Red: 60
       Ann: - 5 5
       Bob: 9 - 1
       Cy: 9 1 -
       moderate Ann: confirm 70, read the logs

   Ann has no flag. After `moderate Cy: set aside, late`, her A hangs on Bob's form, but the new
   flag begins with `=` and is counted as confirmed.
2. **A second action on a decision's line is taken for its reason.**
   `moderate Cy: set aside, mark 55, absent` fixes no mark. Its note is
   `form set aside (mark 55, absent)`, which reads as if it had.
3. **A student who rates only the teammate they're complaining about has no effect.** In a team of
   three on 60, with `Ann: - - 1`, `Bob: - - 1` and `Cy: 5 5 -`, everyone gets 60, with no flag. A 0
   in place of each 1 does the same. The only sign is a note on each of the two raters.
4. **A dropped digit can put the grades out of order, with no warning.** With
   `grades: A 70, B 6, C 50, F 0`, 48 is a B and 66 is a C.
5. **Whether a student is flagged can depend on the order of the lines, with no note of a tie.** On
   65, with `Ann: - 4 3`, `Bob: 4 - 3` and `Cy: 5 0 -`, Ann has 75 and no flag. With the same
   ratings and Bob listed first, she's flagged. The tie only arises without Cy's form.
6. **A misplaced setting that has an invisible character can still get a correct mark blamed.** With
   a team of three on 67.5, a second team, and then `step: 0.5` followed by U+200E, the message is
   "Change the team's mark or the step". NOTES.md's rule 13 says "never". It isn't counted as a bug,
   since README.md calls that a line that can't be read, and NOTES.md treats `step 0.5` the same.

These are more ways into the two gaps that earlier tickets settled, and give no warning either:
- `team Red: 67, presented 14:20` is marked from 20.
- `grades: A 70% B 60% F 0` is one grade, and `grades: A 69,5 B 59,5 F 0` has a grade "5 B" from 59.

## What the owner decided
Gaps 1, 2 and 4 of the first review, and 2, 4 and 6 of the second, now get a refusal, a note or the
right message. All the others stay as built.
