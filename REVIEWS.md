# Reviews

## 2027-01-07, of d4f4489
**No bug was found.** Some known gaps could hurt a user, and are listed below for the owner.

### What was tried
- About 20,000 generated teams, against a separate model in exact fractions that follows README.md's
  steps. They had pass marks, decisions, blanks, ties, and odd steps and top marks. Every mark,
  score, flag, note, heading and "must total" range agreed.
- 20,000 files with one to three random slips. None crashed, and a comment at the end of each line
  changed nothing. Those with no pass mark printed as they did before that ticket, apart from the
  CSV's quoting and the list of settings in one message.
- By hand: the edges of the pass mark, extreme numbers, names and reasons in other scripts or like
  formulas, lines that resemble headings or decisions, and files that were doubled or cut short.
  Also links, a slow pipe, the program's own output as its input, and a full disk.
- Size: 100,000 students in teams of five took 1.1 s, and a million 10 s. A team of 500 took 59 s
  with whole ratings, but 224 s with ratings such as 33.333333333333336, where README.md says "up
  to a minute". That isn't counted as a bug, since no real team is so large. A team of 100 with such
  ratings took 0.5 s.

### Gaps for the owner to decide
README.md or NOTES.md names each of these. The worst is first. The examples have `max up: 10`,
`max down: 15` and a step of 1.

1. **Ratings can still turn a pass into a fail, in a team whose own mark is below the pass mark.**
   The ticket's "never" has no such exception. With `pass mark: 50`:

       team Red: 48
       Ann: - 5 5
       Bob: 5 - 5
       Cy: 6 4 -
       moderate Cy: mark 38, absent

   Ann gets 58 and Bob 48. Without the absent Cy's form, both get 53. Bob is flagged, but the
   heading and notes don't mention the pass mark. (NOTES.md, first open question.)
2. **A team on exactly the pass mark as written loses its protection if that's between steps.** With
   `pass mark: 49.5`, in a team of four on 49.5, the student who's listed first gets 50 if nobody
   hands in a form. If the other three rate them 0, they get 35, with no flag, and nothing says that
   the pass mark became 50 and so doesn't apply.
3. **A fixed mark within the limits can be refused, without the pass mark being named as the
   cause.** With `pass mark: 50`, in a team of three on 52, whose limits are 37 to 62,
   `moderate Ann: mark 60, led` gets "its fixed marks must total 37 to 56". (NOTES.md, second open
   question.)
4. **The pass mark and the grades can disagree, with no warning.** With `pass mark: 50` and
   `grades: A 70, B 60, D 30, F 0`, the team in 1, without its decision, has Ann on 53 with no flag,
   though she'd get 48 without Cy's form. With `step: 0.5`, `pass mark: 49.5` and
   `grades: P 50, F 0`, a student is shown as `49.5  F  at the pass mark`.
5. **Part of a reason can be lost, with no warning.**
   `moderate Cy: mark 50, see ticket #42 and email` is recorded as `fixed (see ticket)`.

Earlier tickets settled these two as built, and they still give a wrong result with no warning:
- `team Red 58 # was: 62` and `team Red: 58# was: 62` are both marked from 62.
- `grades: A 70/B 60/F 0`, or the same with full-width commas, is one grade, so nobody is flagged.
