import time
import ../share/stage { Decision }
import ./applicant { Applicant, Profile, Terms }
import ./state { empty_state }

// Saves the decisions as an earlier release did, and returns whether they leave a student.
fn save_unmarked(edit db: State, id: Str, decisions: [Decision]) -> Bool {
  terms = Terms { first_year: 2025, costs: [1, 1] }
  var saved = Applicant { profile: Profile { name: "Ines" }, terms }, is_student = false
  for i, decision in decisions {
    saved.stage = saved.stage.after(decision) else continue
    is_student = decision is :accept or (is_student and not saved.stage.is_out())
    entry = Entry { at: Moment.epoch(), author_id: "", event: :decided(decision) }
    db.history.put((id, "{i.zero_pad(6)}"), entry)
    db.history.put((id, "{i.zero_pad(6)}+"), Entry { ..entry, event: :commented("Noted.") })
  }

  db.applicants.put(id, saved)
  is_student
}

fn expect_marks(histories: [List<Decision>]) -> List<Bool> {
  var db = empty_state()
  students = List.filled_by(histories.size, i => save_unmarked(edit db, "{i}", histories[i]))
  for id in unmarked(db) { mark(edit db, id) }

  expect List.filled_by(histories.size, i => db.is_student("{i}")) == students
  expect unmarked(db).is_empty()
  students
}

test "whatever an earlier release recorded, just its students are marked" (
  histories: List<List<Decision>>,
) {
  _ = expect_marks(histories)
}

test "an acceptance counts through later offers, until they're next out of the running" {
  offer = Decision.offer(time.date(Moment.epoch()))
  handover: List<Decision> = [offer, :accept, :take_back]
  expect expect_marks([
    handover,
    handover + [offer],
    [Decision.close, :reopen] + handover,
    [offer, :take_back],
    handover + [Decision.close],
    handover + [Decision.close, :reopen],
    handover + [offer, :decline, :reopen, offer],
  ]) == [true, true, true, false, false, false, false]
}
