// The applicant list, with each one's gaps.
import fields
import server/backend { Now, User }
import ../share/cover { Cover, total_gap }
import ../share/status { Status }
import ./access
import ./state { State }
import ./studentship { Studentship }

// `own_pledge` is the total of the viewer's, over all the years.
pub data Listed {
  key id: Text,
  name: Text,
  research: Text,
  status: Status,
  is_overdue: Bool,
  covers: List<Cover>,
  gap: Int,
  backers: Text,
  own_pledge: Int,
}

pub Listed is fields.Fields

export query list(user: User, db: State, now: Now) -> List<Listed> {
  access.applicants(db, user).map(((id, saved)) => {
    Studentship { name, status, covers, backers, .. } = Studentship(db, id, saved)
    Listed {
      id,
      name,
      research: saved.profile.research,
      status,
      is_overdue: saved.stage.is_overdue(now),
      covers,
      gap: if saved.stage.is_out() { 0 } else { total_gap(covers) },
      backers: backers.map(backer => copy backer.name).join(", "),
      own_pledge: backers.first_where(it => it.professor_id == user.id)?.total() else 0,
    }
  })
}
