// Proves that marks and flags depend only on the proportions in which each student rated their
// teammates. Nothing here runs.
import big { Nat, power }
import ./allocation { Limits }
import ./course { Course, Team }
import ./forms { Form, part, points, points_given, ratings_given, whole, without_self_rating }
import ./grades { Grades }
import ./influence { blanked, decides }
import ./marks { Mark, Rules }
import ./method { goes_first, handed_out, next_in_line, shortfall }
import ./numbers { is_read_from, most_places, places_in, written }
import ./results { TeamResult, reports_team }
import ./scores { denominator, numerator }
import ./targets { divisor }

// Multiplying one student's ratings of their teammates by `times / over`, and changing their
// self-rating in any way, changes no mark, grade or flag that's reported for their team. Nor does
// anything in the other teams.
pub proof fn scale_and_self_rating_change_no_result(
  original: Course,
  changed: Course,
  at: Size,
  rater: Size,
  times: Nat,
  over: Nat,
) {
  require differ_in_one_rater(original, changed, at, rater), times.value() > 0, over.value() > 0

  spec form = original.teams[at].forms[rater]
  spec scaled = changed.teams[at].forms[rater]

  require every student in 0..form.size {
    student == rater or is_scaled(form[student], scaled[student], times.value(), over.value())
  }

  claim if results.of(original) returns before and results.of(changed) returns after {
    have_same_outcomes(before[at], after[at])
  }

  scaled_form_has_same_shares(form, scaled, rater, times.value(), over.value())
  same_shares_give_same_results(original, changed, at)
}

// The same holds of the decimal numbers as they're written, in the row that the form was read from.
pub proof fn rewriting_a_row_changes_no_result(
  original: Course,
  changed: Course,
  at: Size,
  rater: Size,
  row: Str,
  rewritten: Str,
  times: Nat,
  over: Nat,
) {
  require differ_in_one_rater(original, changed, at, rater), times.value() > 0, over.value() > 0
  require numbers.read_form(row) returns form and form == original.teams[at].forms[rater]
  require numbers.read_form(rewritten) returns form and form == changed.teams[at].forms[rater]
  require is_row_scaled(row.word_list(), rewritten.word_list(), rater, times.value(), over.value())

  claim if results.of(original) returns before and results.of(changed) returns after {
    have_same_outcomes(before[at], after[at])
  }

  scaled_row_has_same_shares(
    original.teams[at].forms[rater],
    changed.teams[at].forms[rater],
    row.word_list(),
    rewritten.word_list(),
    rater,
    times.value(),
    over.value(),
  )
  same_shares_give_same_results(original, changed, at)
}

// What the grades are called changes no mark that's reported, and not who is flagged for whose
// form.
pub proof fn grade_names_change_no_result(named: Course, renamed: Course, at: Size, student: Size) {
  require named.rules == renamed.rules, named.teams == renamed.teams
  require at < named.teams.size, student < named.teams[at].students.size
  require named.grades.bands.size == renamed.grades.bands.size
  require every i, band in named.grades.bands { band.lowest == renamed.grades.bands[i].lowest }

  claim if results.of(named) returns before and results.of(renamed) returns after {
    was = before[at].students[student]
    now = after[at].students[student]
    was.mark == now.mark and was.swings.size == now.swings.size and every i, swing in was.swings {
      swing.rater == now.swings[i].rater and swing.mark == now.swings[i].mark
    }
  }

  spec team = named.teams[at]
  filter_same(
    range_list(0, team.students.size),
    rater => decides(
      named.rules,
      named.grades,
      team.mark,
      team.counted(),
      team.fixed(),
      rater,
      student,
    ),
    rater => decides(
      named.rules,
      renamed.grades,
      team.mark,
      team.counted(),
      team.fixed(),
      rater,
      student,
    ),
  )
}

// True if the courses have the same settings, and their teams at `at` differ only in one form.
pub spec fn differ_in_one_rater(a: Course, b: Course, at: Int, rater: Int) -> Bool {
  have_same_team(a, b, at)
    and a.teams[at].moderation == b.teams[at].moderation
    and differ_in_one_form(a.teams[at].forms, b.teams[at].forms, rater)
}

// The team's forms, and the decisions about it, may differ.
pub spec fn have_same_team(a: Course, b: Course, at: Int) -> Bool {
  a.rules == b.rules
    and a.grades == b.grades
    and 0 <= at < min(a.teams.size, b.teams.size)
    and a.teams[at].mark == b.teams[at].mark
    and a.teams[at].students == b.teams[at].students
}

pub spec fn have_same_outcomes(a: TeamResult, b: TeamResult) -> Bool {
  a.students.size == b.students.size and every at, student in a.students {
    student.mark == b.students[at].mark
      and student.grade == b.students[at].grade
      and student.swings == b.students[at].swings
  }
}

pub spec fn differ_in_one_form(a: [Form], b: [Form], rater: Int) -> Bool {
  0 <= rater < a.size == b.size and every i in 0..a.size {
    a[i].size == a.size and b[i].size == a.size and (i == rater or a[i] == b[i])
  }
}

pub spec fn is_scaled(rating: Nat?, scaled: Nat?, times: Int, over: Int) -> Bool {
  (rating is none) == (scaled is none) and points(rating) * times == points(scaled) * over
}

// True if, self-ratings aside, the rows have the same blanks, and each number in `b` is
// `times / over` of the one in `a`.
pub spec fn is_row_scaled(a: [List<u8>], b: [List<u8>], rater: Int, times: Int, over: Int) -> Bool {
  a.size == b.size and every student in 0..a.size {
    student == rater or is_word_scaled(a[student], b[student], times, over)
  }
}

pub spec fn is_word_scaled(a: [u8], b: [u8], times: Int, over: Int) -> Bool {
  if a == "-" or b == "-" { return a == b }
  written(a) * power(10, places_in(b)) * times == written(b) * power(10, places_in(a)) * over
}

pub spec fn has_same_shares(a: [Nat?], b: [Nat?], rater: Int) -> Bool {
  every student in 0..a.size {
    part(a, rater, student) * whole(b, rater) == part(b, rater, student) * whole(a, rater)
  }
}

pub spec fn all_have_same_shares(a: [Form], b: [Form]) -> Bool {
  a.size == b.size and every rater in 0..a.size {
    a[rater].size == a.size
      and b[rater].size == a.size
      and has_same_shares(a[rater], b[rater], rater)
  }
}

// Reading multiplies each row by its own power of ten, which only changes the factor between them.
proof fn scaled_row_has_same_shares(
  a: [Nat?],
  b: [Nat?],
  a_words: [List<u8>],
  b_words: [List<u8>],
  rater: Int,
  times: Int,
  over: Int,
) {
  require is_read_from(a, a_words), is_read_from(b, b_words), 0 <= rater < a.size
  require is_row_scaled(a_words, b_words, rater, times, over), times > 0, over > 0
  claim has_same_shares(a, b, rater)

  spec read_times = times * power(10, most_places(b_words))
  spec read_over = over * power(10, most_places(a_words))
  prove every student in 0..a.size {
    student == rater or is_scaled(a[student], b[student], read_times, read_over)
  } by {
    if student != rater and a_words[student] != "-" {
      scaled_word_is_read_scaled(
        a_words[student],
        b_words[student],
        most_places(a_words),
        most_places(b_words),
        times,
        over,
      )
    }
  }

  scaled_form_has_same_shares(a, b, rater, read_times, read_over)
}

proof fn scaled_word_is_read_scaled(
  a: [u8],
  b: [u8],
  a_places: Int,
  b_places: Int,
  times: Int,
  over: Int,
) {
  require a != "-",
    is_word_scaled(a, b, times, over),
    places_in(a) <= a_places,
    places_in(b) <= b_places

  spec a_shift = power(10, a_places - places_in(a))
  spec b_shift = power(10, b_places - places_in(b))
  claim written(a) * a_shift * (times * power(10, b_places))
    == written(b) * b_shift * (over * power(10, a_places))

  big.exponents_add(10, a_places - places_in(a), places_in(a))
  big.exponents_add(10, b_places - places_in(b), places_in(b))
}

proof fn scaled_form_has_same_shares(a: [Nat?], b: [Nat?], rater: Int, times: Int, over: Int) {
  require 0 <= rater < a.size, a.size == b.size, times > 0, over > 0
  require every student in 0..a.size {
    student == rater or is_scaled(a[student], b[student], times, over)
  }

  claim has_same_shares(a, b, rater)

  scaled_totals(without_self_rating(a, rater), without_self_rating(b, rater), times, over)
  prove points_given(a, rater) * times == points_given(b, rater) * over
  prove ratings_given(a, rater) == ratings_given(b, rater)
  prove (points_given(a, rater) == 0) == (points_given(b, rater) == 0)
  if a.size > 1 and points_given(a, rater) > 0 {
    prove whole(a, rater) * times == whole(b, rater) * over
    prove every student in 0..a.size {
      part(a, rater, student) * whole(b, rater) == part(b, rater, student) * whole(a, rater)
    } by {
      prove part(a, rater, student) * times == part(b, rater, student) * over
      cross_multiply(
        part(a, rater, student),
        whole(a, rater),
        part(b, rater, student),
        whole(b, rater),
        times,
        over,
      )
    }
  }
}

proof fn scaled_totals(a: [Nat?], b: [Nat?], times: Int, over: Int) {
  require a.size == b.size, every i in 0..a.size { is_scaled(a[i], b[i], times, over) }
  claim a.sum(rating => points(rating)) * times == b.sum(rating => points(rating)) * over
  claim a.count(rating => rating is not none) == b.count(rating => rating is not none)

  if a.size > 0 { scaled_totals(a[..a.size - 1], b[..b.size - 1], times, over) }
}

proof fn cross_multiply(a: Int, b: Int, c: Int, d: Int, times: Int, over: Int) {
  require over > 0, a * times == c * over, b * times == d * over
  claim a * d == c * b
}

proof fn same_shares_give_same_score(a: [Form], b: [Form], raters: Int, student: Int) {
  require all_have_same_shares(a, b), 0 <= raters <= a.size, 0 <= student < a.size
  claim numerator(a, raters, student) * denominator(b, raters)
    == numerator(b, raters, student) * denominator(a, raters)

  if raters > 0 {
    last = raters - 1
    same_shares_give_same_score(a, b, last, student)

    // The earlier scores agree, and so do the last shares. Put both over the new denominators.
    big.multiply_both_sides(
      whole(a[last], last) * whole(b[last], last),
      numerator(a, last, student) * denominator(b, last),
      numerator(b, last, student) * denominator(a, last),
    )
    big.multiply_both_sides(
      denominator(a, last) * denominator(b, last),
      part(a[last], last, student) * whole(b[last], last),
      part(b[last], last, student) * whole(a[last], last),
    )
  }
}

proof fn same_shares_give_same_shortfall(
  a: [Form],
  b: [Form],
  total: Int,
  student: Int,
  mark: Int,
) {
  require all_have_same_shares(a, b), 0 <= student < a.size
  claim shortfall(a, total, student, mark) * divisor(b)
    == shortfall(b, total, student, mark) * divisor(a)

  same_shares_give_same_score(a, b, a.size, student)
  big.multiply_both_sides(
    total * a.size,
    numerator(a, a.size, student) * denominator(b, a.size),
    numerator(b, a.size, student) * denominator(a, a.size),
  )
}

proof fn equal_fractions_compare_alike(
  x: Int,
  y: Int,
  over: Int,
  other_x: Int,
  other_y: Int,
  other_over: Int,
) {
  require over > 0, other_over > 0
  require x * other_over == other_x * over, y * other_over == other_y * over
  claim (x > y) == (other_x > other_y) and (x < y) == (other_x < other_y)
}

proof fn same_shares_give_same_order(
  a: [Form],
  b: [Form],
  total: Int,
  x: Int,
  x_mark: Int,
  y: Int,
  y_mark: Int,
) {
  require all_have_same_shares(a, b), 0 <= x < a.size, 0 <= y < a.size
  claim goes_first(a, total, x, x_mark, y, y_mark) == goes_first(b, total, x, x_mark, y, y_mark)

  same_shares_give_same_shortfall(a, b, total, x, x_mark)

  // With both shortfalls the same, the same student is further below their target.
  same_shares_give_same_shortfall(a, b, total, y, y_mark)
  same_shares_give_same_score(a, b, a.size, x)

  // With both scores the same, a tie is broken in the same way.
  same_shares_give_same_score(a, b, a.size, y)
  equal_fractions_compare_alike(
    numerator(a, a.size, x),
    numerator(a, a.size, y),
    denominator(a, a.size),
    numerator(b, a.size, x),
    numerator(b, a.size, y),
    denominator(b, a.size),
  )
}

proof fn same_shares_give_same_turn(
  a: [Form],
  b: [Form],
  total: Int,
  limits: [Limits],
  marks: [Int],
  end: Int,
) {
  require all_have_same_shares(a, b), marks.size == a.size == limits.size
  claim next_in_line(a, total, limits, marks, end) == next_in_line(b, total, limits, marks, end)

  if 0 < end <= marks.size {
    last = end - 1
    same_shares_give_same_turn(a, b, total, limits, marks, last)
    if next_in_line(a, total, limits, marks, last) is some(leader) {
      same_shares_give_same_order(a, b, total, last, marks[last], leader, marks[leader])
    }
  }
}

proof fn same_shares_give_same_steps(
  a: [Form],
  b: [Form],
  total: Int,
  limits: [Limits],
  count: Int,
) {
  require all_have_same_shares(a, b), limits.size == a.size
  claim handed_out(a, total, limits, count) == handed_out(b, total, limits, count)

  if count > 0 {
    same_shares_give_same_steps(a, b, total, limits, count - 1)
    same_shares_give_same_turn(a, b, total, limits, handed_out(a, total, limits, count - 1), a.size)
  }
}

proof fn same_shares_give_same_marks(
  rules: Rules,
  team_mark: Mark,
  fixed: [Mark?],
  a: [Form],
  b: [Form],
) {
  require all_have_same_shares(a, b), fixed.size == a.size
  claim every student in 0..a.size {
    rules.mark_due(team_mark, a, fixed, student) == rules.mark_due(team_mark, b, fixed, student)
  }

  spec total = rules.total_steps(team_mark, a.size)
  spec limits = rules.limits_by_student(team_mark, fixed)
  same_shares_give_same_steps(a, b, total, limits, total - limits.sum(own => own.low))
}

proof fn same_shares_give_same_check(
  rules: Rules,
  team_mark: Mark,
  fixed: [Mark?],
  a: [Form],
  b: [Form],
  rater: Int,
) {
  require all_have_same_shares(a, b), 0 <= rater < a.size == fixed.size
  claim every student in 0..a.size {
    rules.mark_due(team_mark, blanked(a, rater), fixed, student)
      == rules.mark_due(team_mark, blanked(b, rater), fixed, student)
  }

  same_shares_give_same_marks(rules, team_mark, fixed, blanked(a, rater), blanked(b, rater))
}

proof fn same_shares_give_same_student(
  rules: Rules,
  course_grades: Grades,
  a: Team,
  b: Team,
  student: Int,
  was: results.StudentResult,
  now: results.StudentResult,
) {
  require all_have_same_shares(a.counted(), b.counted()), a.mark == b.mark, a.students == b.students
  require a.fixed() == b.fixed(), 0 <= student < a.students.size
  require results.reports_student(rules, course_grades, a, student, was)
  require results.reports_student(rules, course_grades, b, student, now)
  claim was.mark == now.mark and was.grade == now.grade and was.swings == now.swings

  spec fixed = a.fixed()
  same_shares_give_same_marks(rules, a.mark, fixed, a.counted(), b.counted())
  prove every rater in 0..a.students.size {
    rules.mark_due(a.mark, blanked(a.counted(), rater), fixed, student)
      == rules.mark_due(b.mark, blanked(b.counted(), rater), fixed, student)
  } by {
    same_shares_give_same_check(rules, a.mark, fixed, a.counted(), b.counted(), rater)
  }

  filter_same(
    range_list(0, a.students.size),
    rater => decides(rules, course_grades, a.mark, a.counted(), fixed, rater, student),
    rater => decides(rules, course_grades, b.mark, b.counted(), fixed, rater, student),
  )
}

pub proof fn same_shares_give_same_results(a: Course, b: Course, at: Int) {
  require have_same_team(a, b, at), a.teams[at].fixed() == b.teams[at].fixed()
  require all_have_same_shares(a.teams[at].counted(), b.teams[at].counted())
  claim if results.of(a) returns before and results.of(b) returns after {
    have_same_outcomes(before[at], after[at])
  }

  if results.of(a) returns before and results.of(b) returns after {
    prove every student, was in before[at].students {
      now = after[at].students[student]
      was.mark == now.mark and was.grade == now.grade and was.swings == now.swings
    } by {
      same_shares_give_same_student(
        a.rules,
        a.grades,
        a.teams[at],
        b.teams[at],
        student,
        was,
        after[at].students[student],
      )
    }
  }
}
