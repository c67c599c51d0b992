// The instructor's decisions about students, and what they do to a team's forms.
import ./forms { Form }
import ./marks { Mark }

// All that was decided about one student.
pub data Moderation { set_aside_for: Text? = none, verdict: Verdict? = none }

pub type Verdict = fixed(mark: Mark, reason: Text) | confirmed(mark: Mark, reason: Text)

pub fn Moderation.fixed_mark(self) -> Mark? {
  if @verdict is some(:fixed(mark, _)) { mark } else { none }
}

// The team's forms, with those that are set aside all blank.
pub spec fn counted(team: [Form], moderation: [Moderation]) -> [Form] {
  range_list(0, min(team.size, moderation.size)).map(rater => {
    if moderation[rater].set_aside_for is none { team[rater] } else { team.map(_ => none) }
  })
}

pub fn forms_that_count(team: [Form], moderation: [Moderation]) -> List<Form> {
  require moderation.size == team.size
  claim result == counted(team, moderation)

  List.filled_by(team.size, rater => {
    if moderation[rater].set_aside_for is none {
      team[rater]
    } else {
      forms.missing_form(team.size)
    }
  })
}
