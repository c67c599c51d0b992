// Reads a course file, which has the settings and then each team. README.md describes it.
//
// The mistake on the earliest line is the one to report. So lines are judged from the top down, and
// whatever looks ahead mustn't fail for a line before those above it have been judged.
import ./decisions { Moderation }
import ./forms { Form }
import ./grades { Grades }
import ./marks { Mark, Rules }
import ./reading/lines { Outline, may_have_setting }
import ./reading/names { Names }
import ./reading/settings
import ./reading/team_lines
import ./scores

pub type Course {
  pub readonly rules: Rules,
  pub readonly grades: Grades,
  pub readonly teams: List<Team>,
}
  // Every team's mark can be divided, so nothing is left to refuse once a file has been read.
  claim every team in @teams { @rules.can_divide(team.mark, team.fixed()) }

  // The name of a grade tells whether it's a pass.
  claim if @rules.pass_mark is some(pass) { @grades.start_at(pass) }
  claim @grades.have_different_names()

// The forms are as they were written, even those that are set aside.
pub data Team {
  name: Text,
  mark: Mark,
  students: List<Text>,
  forms: List<Form>,
  moderation: List<Moderation>,
} where students.size > 0, forms.size == students.size == moderation.size, scores.is_square(forms)

pub spec fn Team.counted(self) -> [Form] { decisions.counted(@forms, @moderation) }

pub fn Team.fixed(self) -> List<Mark?> { @moderation.map(student => student.fixed_mark()) }

pub fn read(text: Str) -> Course {
  Outline { above_teams, sections } = lines.read(text)
  first = sections.first()
    else fail settings.mistake_without_teams(above_teams, max(text.lines().size, 1))

  are_in_doubt = sections.any(section => may_have_setting(section.roster))
  given = settings.read(above_teams, first.heading, are_in_doubt)

  var teams = List<Team>(), team_names = Names(), student_names = Names()
  for at, section in sections {
    // If the settings are in doubt, the loop never finishes, since it fails at the doubtful line.
    invariant every earlier in sections[..at] { not may_have_setting(earlier.roster) }
    invariant are_in_doubt
      or every team in teams { given.rules.can_divide(team.mark, team.fixed()) }

    team_names.add(section.heading, "")
    teams.push(team_lines.read(section, given, edit student_names))
  }

  Course { rules: given.rules, grades: given.grades, teams }
}
