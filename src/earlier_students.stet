// Earlier releases didn't record that someone stays a student when their offer is taken back, so
// each start reads that from the histories.
import server/rules
import server/store
import ./event { Entry }
import ./state { State, database }

// Any plan that draws on one of them lapses in the same change.
pub fn mark_all() {
  for id in unmarked(database.state()) {
    database.change(rules.no_caller(), (db, _) => mark(edit db, id))
  }
}

fn unmarked(db: State) -> List<Text> {
  db.applicants.keys_in(:all).filter(id => is_unmarked(db, id))
}

// Their history says that they're a student, and their row doesn't.
pub fn is_unmarked(db: State, id: Str) -> Bool {
  saved = db.applicants.get(id) else return false
  not saved.stage.is_out() and not saved.is_student() and has_accepted_since_out(db.history, id)
}

// This is for someone in the running, who was reopened after each time that they were out.
fn has_accepted_since_out(history: store.Table<(Text, Text), Entry>, id: Str) -> Bool {
  for row in history.all().under(id).reversed() {
    match row.value().event {
      :decided(:accept) => return true
      :decided(:reopen) => return false
      else => continue
    }
  }

  false
}

fn mark(edit db: State, id: Str) {
  if is_unmarked(db, id) {
    _ = db.applicants.update(id, saved => { saved.was_student = true })
  }
}
