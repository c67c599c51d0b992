// Chooses the notes that explain each student's mark.
import ./course { Team }
import ./decisions { Verdict }
import ./forms { Form }
import ./grades { Grades }
import ./marks { Points, Standing }
import ./scores { Scores }

// What an instructor would need to know to explain a mark.
pub type Note =
  | at_upper_limit
  | at_lower_limit
  | at_pass_mark
  | lost_tie(winner: Text)
  | no_form
  | gave_only_zeros
  | left_blanks(count: Int)
  | set_aside(reason: Text)
  | fixed(reason: Text)
  | confirmed(reason: Text)
  | confirmation_lapsed(mark: Points)
  | was(mark: Points, grade: Text?)  // with no decisions at all
  | would_pass_unrated               // with no forms, and the same fixed marks

// What's known of a team once its mark has been divided. Each list has a place for each student.
pub data Facts {
  team: read Team,
  grades: read Grades,
  scores: read Scores,
  lowest: Points,
  highest: Points,
  standing: Standing,
  marks: [Points],
  unmoderated: [Points],  // the marks with no decisions at all
  has_lost_pass: [Bool],
}

// Returns all of a student's notes, in the order that they're shown.
pub fn Facts.notes_on(self, student: Size) -> List<Note> {
  // `results.of` relies on this, to prove who's told that they would pass with no ratings.
  claim result.has(:would_pass_unrated) == @has_lost_pass[student]

  mark = @marks[student]
  moderation = @team.moderation[student]
  var notes = List<Note>()

  // What stopped or rounded the mark.
  if mark == @highest { notes.push(:at_upper_limit) }
  if mark == @lowest { notes.push(:at_lower_limit) }
  if @standing == :protected(mark) { notes.push(:at_pass_mark) }
  if @tie_winner(student) is some(winner) { notes.push(:lost_tie(@team.students[winner])) }

  // The student's own form, if it counts.
  if moderation.set_aside_for is none and form_note(@team.forms[student], student) is some(note) {
    notes.push(note)
  }

  // The instructor's decisions.
  if moderation.set_aside_for is some(reason) { notes.push(:set_aside(reason)) }
  if moderation.verdict is some(verdict) { notes.push(verdict_note(verdict, mark)) }

  // What the student would have had with no decisions, or with no ratings.
  was = @unmoderated[student]
  if was != mark { notes.push(:was(was, @grades.band_of(was)?.name)) }
  if @has_lost_pass[student] { notes.push(:would_pass_unrated) }

  notes
}

// Finds a teammate who has exactly this student's score, but got a step that they didn't. A
// fixed mark neither wins a tie nor loses one.
fn Facts.tie_winner(self, student: Size) -> Size? {
  if @team.moderation[student].fixed_mark() is not none { return none }
  for other, mark in @marks {
    if @team.moderation[other].fixed_mark() is not none { continue }
    if mark > @marks[student] and @scores.are_equal(other, student) { return other }
  }

  none
}

fn form_note(form: Form, rater: Size) -> Note? {
  var ratings = copy form
  _ = ratings.remove(rater)
  blanks = ratings.count(rating => rating is none)
  if ratings.is_empty() { return none }
  if blanks == ratings.size { return :no_form }
  if not ratings.any(rating => rating is some(given) and not given.is_zero()) {
    return :gave_only_zeros
  }

  if blanks > 0 { :left_blanks(blanks) } else { none }
}

fn verdict_note(verdict: Verdict, mark: Points) -> Note {
  match verdict {
    :fixed(_, reason) => :fixed(reason)
    :confirmed(checked, reason) if checked == mark => :confirmed(reason)
    :confirmed(checked, _) => :confirmation_lapsed(checked)
  }
}
