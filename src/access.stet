// Who may see and do what. Queries and mutations get their rows from these functions, and don't
// test the user themselves.
import calls
import server/backend { User }
import ./applicant { Applicant }
import ./state { State }

// Everyone who can sign in is in the department, and may read about every applicant.
pub fn applicants(db: State, _user: User) -> List<(Text, Applicant)> {
  db.applicants.all().to_list()
}

pub fn applicant(db: State, id: Str) -> Applicant {
  db.applicants.get(id) else fail calls.not_found("That applicant isn't on the list.")
}
