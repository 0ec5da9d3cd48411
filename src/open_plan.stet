// An open plan, as one person is shown it and answers it.
import ./access
import ./access { Viewer }
import ./plan { Plan }
import ./tied_up { Move }

// What a professor's answer is given on. `revision` counts their own answers, since a colleague's
// shouldn't get theirs refused.
pub data Ballot { applicant_id: Text, plan_id: Text, revision: Int }

pub data Party { key professor_id: Text, name: Text, has_agreed: Bool, is_own: Bool }

pub data OpenPlan { ballot: Ballot, parties: List<Party>, may_cancel: Bool }

pub fn OpenPlan.new(plan: Plan, applicant_id: Str, moves: [Move], viewer: Viewer) -> OpenPlan {
  names = Map.of(moves, move => (copy move.professor_id, copy move.professor))
  OpenPlan {
    ballot: Ballot { applicant_id, plan_id: plan.id, revision: plan.answer_of(viewer.id).revision },
    parties: names.map((professor_id, name) => Party {
      professor_id,
      name,
      has_agreed: plan.answer_of(professor_id).agrees,
      is_own: professor_id == viewer.id,
    }),
    may_cancel: access.may_cancel(viewer, plan),
  }
}
