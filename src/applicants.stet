// The applicant list.
import server/backend { User }
import ./access
import ./state { State }

pub data Listed { key id: Text, name: Text, cost: Int }

export query list(user: User, db: State) -> List<Listed> {
  access.applicants(db, user).map(((id, saved)) => Listed {
    id,
    name: saved.profile.name,
    cost: saved.terms.costs.sum(cost => Int(cost)),
  })
}
