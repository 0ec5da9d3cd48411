// A professor's no to moving one of their pledges to an applicant.
import calls { Seen }
import server/backend { Tx, User }
import ./access
import ./access { Viewer }
import ./account
import ./history
import ./state { State }
import ./suggestions

// `id` is new each time that it's said, so a late call can't take back a later no.
pub data No {
  key id: Text,
  professor_id: Text,
  professor: Text,
  from_id: Text,
  from: Text,
  to_id: Text,
  is_own: Bool,
}

// The oldest comes first.
export query list(user: User, db: State, applicant_id: Text) -> List<No> {
  said = access.noes_to(db, user, applicant_id).sorted_by(it => it.1[..])
  said.map((((to_id, professor_id, from_id), id)) => No {
    id,
    professor_id,
    professor: account.person_name(db, professor_id),
    from_id,
    from: history.applicant_name(db, from_id),
    to_id,
    is_own: professor_id == user.id,
  })
}

// A no is about a pledge, whatever it holds, so the amounts that were shown don't matter. `plan_id`
// is the plan that it answers, or none for a suggestion. lapses.stet ends any plan that it spoils.
export mutation say(
  user: User,
  edit db: State,
  edit tx: Tx,
  to_id: Text,
  from_id: Text,
  plan_id: Text?,
) {
  viewer = Viewer.making(tx)
  if plan_id is some(id) { _ = access.plan_to_answer(db, viewer, to_id, id) }
  _ = access.applicant_to_back(db, viewer, to_id)
  if not is_asked(db, user, to_id, from_id) {
    fail calls.invalid("You're no longer asked for that move.")
  }

  db.noes.insert((to_id, viewer.id, from_id), tx.new_id())
  history.note(edit db, edit tx, to_id, :said_no(from_id))
}

// The screen may still show a suggestion whose place a plan has taken, so either will do.
fn is_asked(db: State, user: User, to_id: Str, from_id: Str) -> Bool {
  if db.plans.get(to_id)?.parts_by_pledge().has((from_id, user.id)) == true { return true }
  suggested = suggestions.current_moves(db, user, to_id) else return false
  suggested.any(move => move.professor_id == user.id and move.from_id == from_id)
}

export mutation take_back(_user: User, edit db: State, edit tx: Tx, seen: Seen<No>) {
  No { id, professor_id, from_id, to_id, .. } = seen.value
  access.check_owns_no(Viewer.making(tx), professor_id)
  if db.noes.get((to_id, professor_id, from_id)) != id {
    fail calls.invalid("That no is already gone.")
  }

  db.noes.remove((to_id, professor_id, from_id))
  history.note(edit db, edit tx, to_id, :took_back_no(from_id))
}
