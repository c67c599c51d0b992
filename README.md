# peermarks

peermarks is a command for the instructor of a project course, in which each team gets one mark and
its members rate each other's work. It turns that mark into a mark for each student. The marks stay
within your limits, fall on your marking step and average exactly to the team's mark. It also flags
each grade that hangs on one person's opinion, and you can record what you decide about those.

## Marking a course
Write your settings, your teams and their ratings in a text file. This one is example.txt:

    # The rules for the whole course come first.
    step: 0.5
    max up: 10
    max down: 15
    grades: A 70, B 60, C 50, F 0

    # Each line is one student's form. Its columns are the team's members, in the order of the lines.
    team Falcons: 66
    Ann:    5  5  4  2
    Bob:   90 80 80 30
    Chloe:  4  3  -  2
    Dev:   missing

    team Otters: 72
    Esi:    -  4  4
    Femi:   5  5  4
    Gus:    3  3  5

Under a team's name and mark, each line is one student's form. **Its columns are the team's members,
in the order of the lines,** so Ann gave herself 5, Bob 5, Chloe 4 and Dev 2. A rating is any number
from 0 up, on whatever scale the student likes, and `-` is a blank. Write `missing` for a student
who handed in no form.

Build the program once, which writes tmp/main, and then run it on your file:

    stet build
    tmp/main example.txt

It prints this report:

    Team Falcons: 66 (limits 51 to 76)
    Student  Score  Mark  Grade  Notes
    Ann      1.228  76.0  A      at the upper limit
    Bob      1.121  69.5  B
    Chloe    1.097  67.5  B
    Dev      0.554  51.0  C      at the lower limit; rated no teammates
    ! Bob has 69.5 (B), but would get 73.5 (A) without Bob's form, 71.5 (A) without Chloe's form
    ! Chloe has 67.5 (B), but would get 70.5 (A) without Ann's form, 70 (A) without Chloe's form

    Team Otters: 72 (limits 57 to 82)
    Student  Score  Mark  Grade  Notes
    Esi      1.056  76.0  A
    Femi     1.000  72.0  A
    Gus      0.944  68.0  B
    ! Gus has 68 (B), but would get 72 (A) without Femi's form

    Grades that hang on one person's form: 3 of 7

A score above 1 means that a student was rated above their team's average. A line with `!` is a
flag: it shows a grade that would change if one form were left out, so you may want to look into it.
If the file has a mistake, the program tells you its line, and prints no marks.

To get a row for each student, for a spreadsheet, run `tmp/main --csv example.txt`.

### The settings
The settings go above the first team.

| Setting | Meaning | If it's left out |
|-|-|-|
| `max up`, `max down` | How many points anyone may move above or below the team's mark | Required |
| `step` | Every mark is a multiple of this | 1 |
| `out of` | The top mark. The bottom one is 0 | 100 |
| `grades` | Each grade's name and lowest mark. One has to start at 0 | Each mark is its own grade |
| `pass mark` | Rounded up to the step. If a team reaches that, ratings take nobody in it below. It can't be above the top mark, and with `grades` it has to be where one starts | Only `max down` stops them |

### How the marks are worked out
1. Each rater has one point, which is shared among their teammates in proportion to their ratings.
   Self-ratings are dropped. A blank counts as the average of that rater's other ratings, and a form
   that's missing or all zeros counts as equal ratings. So a form that rates only one teammate
   counts as equal ratings too.
2. A student's **score** is the sum of their shares, so a team's scores average 1. Their target is
   the team's mark times their score.
3. All the targets are moved up or down by one amount, chosen so that the total is right once
   they're held within the limits. That shares the points that hit a limit equally among the others.
4. Marks are rounded down to the step, and the spare steps go to the largest remainders. A tie goes
   to the higher score, and then to the student who's listed first.
5. This is all done again as if each form in turn were missing. A line with `!` shows a grade that
   would change. A student's own form can move their mark, by steps 3 and 4, so it's tried too.

All of the arithmetic is exact, and a team's mark is never rounded. It may be between steps, as 67.5
is for two students and a step of 1. But if no marks on the step can average to it, as for three
students on 67.5, it's **indivisible** and the file is refused.

## The pass mark
With `pass mark: 50`, ratings can't be what fails a student whose team has passed. This file has one
team above the pass mark and one below it. Its last line fixes a mark, as "Moderating" explains.

    max up: 10
    max down: 15
    pass mark: 50
    grades: A 70, B 60, C 50, F 0

    team Red: 58
    Ann: - 6 4
    Bob: 6 - 4
    Cy:  5 5 -

    team Blue: 48
    Di:  - 5 5
    Ed:  5 - 5
    Flo: 6 4 -
    moderate Flo: mark 38, absent

Its report is:

    Team Red: 58 (limits 43 to 68, pass mark 50)
    Student  Score  Mark  Grade  Notes
    Ann      1.100    62  B
    Bob      1.100    62  B
    Cy       0.800    50  C      at the pass mark
    ! Ann has 62 (B), but would get 58 (C) without Bob's form
    ! Bob has 62 (B), but would get 58 (C) without Ann's form

    Team Blue: 48 (limits 33 to 58, below the pass mark 50)
    Student  Score  Mark  Grade  Notes
    Di       1.100    58  C      at the upper limit; was 53 (C)
    Ed       0.900    48  F      was 43 (F); would pass with no ratings
    Flo      1.000    38  F      fixed (absent); was 48 (F)
    ! Ed has 48 (F), but would get 53 (C) without Flo's form

    Grades that hang on one person's form: 3 of 6

The pass mark is rounded up to the step. If it's above a team's lower limit, and not above the
team's mark, it **protects** that team, and the heading shows it, as Red's does.

For students who aren't fixed, it then takes the place of the lower limit, so teammates give up the
points that it saves. That goes for the flags and the `was` notes too, and no score changes. A team
whose lower limit already reaches the pass mark prints as it would with none.

You can still fail a student yourself, by fixing their mark anywhere within the limits. But the
fixed marks have to leave enough for the others in that team to pass.

A team whose own mark is below the pass mark, as rounded, isn't protected, since not all of it can
pass. Its marks are as they'd be with no pass mark, and its heading says that it's below, as Blue's
does. Ed's last note goes to any student who's below the pass mark, but would reach it if all of the
team's forms were missing, with the fixed marks held.

If you set `grades` too, the pass mark has to be one grade's lowest mark, as you wrote them both.
Otherwise the second of the two lines is refused.

## Moderating
Once you've looked into a flag, you can write your decision in the file and run the program again. A
line whose first word is `moderate` is a decision. It goes in the student's team, anywhere below
their line, and ends with a comma, a space and your reason.

    moderate Bob: mark 72, viva on 3 May
    moderate Dev: set aside, rated out of spite
    moderate Chloe: confirm 67.5, read the logs

| Action | What it does | Its note |
|-|-|-|
| `mark` | Fixes the student's mark. Their form still counts, and no score changes. The others share the rest of the total by steps 3 and 4, from their usual targets | `fixed (REASON)` |
| `set aside` | Counts the student's form as missing. It still has to be a valid form | `form set aside (REASON)` |
| `confirm` | Records that you've checked that mark, and changes no mark or flag. It lapses if that isn't the student's mark | `confirmed (REASON)` or `confirmation of 67.5 lapsed` |

A fixed mark has to be on the step and within the team's limits. If a team's fixed marks leave a
rest that the others can't make up, its last `mark` line is refused, with the totals that would
work: `for the team to average 67, its fixed marks must total 124 to 149`.

Flags are worked out with the fixed marks held, so a fixed student has none. A confirmed student's
flag begins with `=` instead of `!`, and the last line counts those: `3 of 5 (1 confirmed)`. One
decision can change a teammate's grade, so anyone whose mark would differ with no decisions at all
has a note such as `was 69.5 (B)`.

A confirmation is of the mark alone, so it also covers a flag that appears later.

## What's proved, and what's tested
The main rules about marks, grades and flags are proved, which means that the compiler has checked
them for every possible course. Most of reading the file, and all of printing the report, is only
tested, on examples and on generated files.

The proofs start from the course that was read, and end at the results that are handed to the report
or the CSV. They cover courses and teams of any size, whenever the calculation finishes.

Below, a score is the exact one, so two that are both shown as 1.000 may not be equal. The limits
are those in the report, which are rounded to the step and stop at 0 and the top mark. The pass mark
is the one you wrote, rounded up to the step.

These are proved of every team's results, whatever was decided:
- The marks average exactly to the team's mark.
- Every mark is within the limits, between 0 and the top mark, and on the step.
- Each rater's shares add up to one point, and the team's scores average 1.
- A student whose mark is fixed gets exactly that mark, and has no flag.
- If the team's mark reaches the pass mark, so does every mark that isn't fixed, and every mark in a
  flag.
- If the team's mark is below the pass mark, setting one changes nobody's mark. So in that team,
  ratings can still fail a student who would have passed without them.
- A student has the note `would pass with no ratings` exactly when they're below the pass mark, and
  would reach it with every form missing and the same fixed marks.
- If everyone in the team already reaches the pass mark, setting it changes nobody's mark.
- The marks that aren't fixed are exactly those you'd get as follows. Start those students at the
  lower limit, or at the pass mark if it protects the team. Then hand out the rest of the total a
  step at a time, to whoever is furthest below their target and not at the upper limit. Ties go as
  in step 4 above, and a form that's set aside is blank. src/method.stet says this in full.
- Among students who aren't fixed, nobody gets a lower mark than a teammate with a lower score.
  Those with equal scores are at most a step apart, and that step goes to the one who's listed
  first.
- If the team has no fixed mark and no target past a limit, every mark is less than a step from its
  target. A pass mark that protects the team counts as a limit here.
- Each student has their own name and mark, and the grade whose band that mark is in.
- A student is flagged for just those raters without whose form they'd get another grade, with the
  fixed marks held. Each flag has that rater's name, and the mark and grade that the student would
  get.
- No mark, grade or flag changes if a student changes their self-rating, or multiplies their ratings
  by the same positive number.
- One team's mark and ratings change no mark, grade or flag in another team.
- Renaming the grades changes no mark, and not who is flagged for whose form.
- Fixing a mark at what it would be anyway changes nobody's mark, and raising a fixed mark never
  raises a teammate's.
- The ratings on a form that's set aside change no mark, grade or flag. Nor does a confirmation.

These are proved of reading the file:
- A rating can be read exactly when it's a dash or a decimal number, and it's never rounded. So the
  rule about self-ratings and multiplying holds of the numbers as you wrote them.
- Once a file is accepted, a student who reaches the pass mark never has the same grade as one who
  doesn't, whichever teams they're in.
- Once a file is accepted, every team's mark can be divided, with its fixed marks kept.
- The check that a team's mark can be divided fails only if there's no way to do it within the
  limits, step, fixed marks and pass mark. Setting a pass mark never makes it fail for a team that's
  below the pass mark, or one where everyone already reaches it.

These are only tested:
- A correct file is accepted, and what you wrote is what reaches the proved checks and the
  calculation. That covers the settings, grades, teams and names, each student's row and its number
  of ratings, `missing`, and each decision's student and mark.
- The totals that are offered for fixed marks are the least and the most that work.
- A comment changes nothing, a lost comma between grades is refused, and a misplaced setting gets no
  mark blamed, even if a control character hides it. Each is tried on generated files.
- A second action in a reason is refused, which is tried on generated decisions. So are grades out
  of order, which is tried on lists of up to four.
- The earliest mistake is the one reported. This is compared with a model on generated files.
- Handing out steps one at a time gives the same marks as steps 3 and 4 above. A separate, plain
  model follows those steps, on generated courses of up to four teams of up to six, with fractional
  steps, limits and marks, and with various top marks, pass marks, grades and decisions.
- The other notes are right, including `was` and whether a confirmation has lapsed. So are the
  scores, limits and pass mark as they're shown, and the layout of the report and the CSV. All
  that's printed for generated courses is compared with the model. Names and reasons that aren't
  plain letters and digits are only printed in a few fixed examples.
- The exit codes are right, and the program finishes and doesn't crash.

Overflow, indexes, and that each team has a full set of forms are checked as the program runs. If
one of those checks failed, it would stop before it printed any mark.

## The fine print

### Comments
A line that begins with `#` is a comment. After a line's first colon, a `#` that follows any kind of
space begins a comment too, as in `team Red: 67  # was: 62`.

A team's mark is whatever follows its heading's last colon, outside a comment, so a note there needs
its ` #`. Without one, `team Red: 67, presented 14:20` is marked from 20.

### Names
The name of a grade, a team or a student may have colons, as in `grades: 1st 70, 2:1 60, Fail 0` or
`team 3: Solar car: 65`. It may have a `#` too, as in `team Car #2: 60`, `team 3: C# tools: 60` or
`Ann #17: - 1 1`, but not one that would begin a comment. So `team 3: Car #2: 60` is a mistake,
since "Car" isn't a mark.

### Grades
Put commas between the grades. So that a lost one is noticed, a grade's name can't have a semicolon,
or a word that reads as a mark between two other words. `Level 2`, `Upper 2nd class` and `2:1` are
accepted, but `Level 2 pass` isn't, so write `Level-2 pass`. Nor can it begin with `#`.

List the grades from the highest to the lowest, or from the lowest to the highest. Any other order
is refused, which shows up a dropped digit in `A 70, B 6, C 50, F 0`. A slip that keeps the order,
as in `A 70, B 60, C 5, F 0`, isn't noticed.

### Decisions
Keywords and names match whatever their case. The name ends at the first colon that completes the
name of a student above it in the team. A reason may have commas and colons, but a space and a `#`
begin a comment as usual. A student can have one `set aside`, and one `mark` or `confirm`.

Put each action on its own line. A decision is refused if any comma-separated part of its reason
reads as a whole action, as in `set aside, mark 55, absent`. `mark 55 was agreed` and
`form set aside` are reasons.

### Which mistake is reported
If the file has mistakes, the one on the earliest line is reported, and no marks are printed. So
that one slip doesn't get a correct line blamed, there are four exceptions:
- A team's size is in doubt if it has a repeated student's name, a misplaced setting, or a line that
  can't be read (no name and colon, or a control character). Its counts of ratings then aren't
  judged. A decision casts no doubt, unless it has a control character.
- A team's mark is refused as indivisible only if that team has no other mistake. The total of its
  fixed marks is judged after that.
- Nothing is judged against a setting that can't be read.
- While there's any setting below the first team's heading, no team's mark is refused as
  indivisible, no mark, grade or pass mark is refused for being above the top mark, the pass mark
  isn't judged by the grades, and no fixed mark is judged by the step, the limits or the total. The
  same goes for any line there with a control character, since it may hide a setting.

A mistyped heading, such as `Team2: 60`, is read as a student of the team above. It shows up as a
wrong count of ratings there: `Ann has 3 ratings for a team of 6 (lines 4 to 9).` Those are the
lines of the first and last students who were counted, so look for the heading among them.

### Input, output and exit codes
Give `-` as the file to read standard input. The program exits with 1 for a mistake in the file,
with 2 for a wrong command line or a file that can't be read, and with 3 if output was lost. If a
pipe is closed early, as by `| head`, it stops quietly with 141.

In Excel, import the CSV as UTF-8, with the columns of names and grades as text. Otherwise Excel
may turn the grade 2:1 into a time and the student 00123 into 123, and garble Zoë.

### Speed
A course of 100,000 students in teams of five takes about a second. The time grows steeply with the
size of a team, and with the digits in its ratings. A team of 100 takes under a second, even with
ratings as long as 33.333333333333336. A team of 500 takes about a minute with whole ratings, but
four to five minutes with such long ones.

## Changing the program
src/main.stet reads the file with src/course.stet, gets the results from src/results.stet, and
prints them with src/report.stet. Each kind of line is read by a module in src/reading/, and
src/marks.stet divides a team's mark. The tests of a subject are in the .tests file that's named for
it. NOTES.md has the rules that must always hold, and the small ones that aren't given here.

To check a change, run `stet prove --thorough` and then `stet test --thorough --scripts`.
