// What the server saves, and the rules that it follows. Rows are held in memory, and each change is
// synced to a log on disk before the reply is sent.
import server/members
import server/private_rows { Private }
import server/saved_state
import server/store
import ../share/money { Dollars }
import ./applicant { Applicant, Name }
import ./roles { Role }

// `role` and `has_left` follow the person's account, which a query can't read. people.stet changes
// the two together.
pub data Person { name: Name, role: Role, has_left: Bool = false }

pub type State {
  pub people: store.Table<Text, Person> = store.Table(),         // by account id
  pub applicants: store.Table<Text, Applicant> = store.Table(),  // by id

  // By professor and year. Each row belongs to its professor.
  pub funds: store.Table<(Text, Int), Private<Dollars>> = store.Table(),
}

pub State is store.Tables

pub const database = saved_state.Database<State>.new()

// Users sign in with an email address that they've shown is theirs. Their session is in a cookie.
pub const store_options: saved_state.Options = saved_state.Options {
  members: members.Options {
    token_transport: :cookie,
    names: :confirmed_emails,
    // This lets an administrator who leaves be removed by another.
    top_role: Role.administrator.rank,
  },
}

pub State is saved_state.Stored {
  keeps_members = true
  keeps_jobs = true
  staff_role = Role.administrator.rank  // The lowest rank for an export that takes `Staff`.

  // This runs after every change, whichever mutation or job made it. If a rule is broken,
  // nothing is saved. state.tests breaks each one on purpose.
  fn rules(before: State, after: State, edit tx: saved_state.Tx) {
    // A new table won't compile until it's listed here. Give it a rule, or write `name: _`.
    State { people, applicants, funds } = after

    is_administrator = tx.role >= Role.administrator.rank
    leaves_people = people.all_changes(before.people, (_, _, _) => false)
    tx.guard_rule(
      "only an administrator changes who is in the department",
      is_administrator or leaves_people,
    )

    leaves_records = applicants.all_changes(before.applicants, (_, _, _) => false)
      and funds.all_changes(before.funds, (_, _, _) => false)
    tx.guard_rule(
      "only an administrator changes applicants or funds",
      is_administrator or leaves_records,
    )
  }
}
