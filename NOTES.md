# Notes

## Open questions about the spec
The brief leaves these open. Each says what the program does today.

- **What does a missing form count as?** As rating every teammate equally. It pulls the team toward
  its mark, and the student who didn't hand it in isn't penalized.
- **Who gets the points that hit a limit?** The teammates who aren't at a limit, in equal amounts.
  So a student can gain by rating a teammate past the limit, and no redistribution can avoid that.
  The check without each rater includes the student's own form, which shows when it decided a grade.
- **What if equally rated students can't have equal marks?** The exact average comes first. The odd
  step goes to the one who's listed first, and the report says so.
- **What if no marks on the step can average to the team's mark,** as with 67.5 for three students
  and a step of 1? The file is refused. The team's mark is never rounded.
- **What's a grade?** A band of marks that the instructor names. If there are no bands, each mark is
  its own grade, so any change is flagged.

## Rules that must always hold
1. My team's marks average exactly to the team's mark.
2. My mark is within the limits, on the marking scale and on the marking step.
3. What I say about myself never counts.
4. Multiplying all my ratings by the same positive number changes nobody's mark.
5. I never get a lower mark than a teammate who was rated below me.
6. My grade is flagged exactly when leaving out one person's form would change it.
