// What the server saves, and the rules that it follows. Rows are held in memory, and each change is
// synced to a log on disk before the reply is sent.
part funds_table
part ledger
part rules

import server/members
import server/private_rows { Private }
import server/saved_state
import server/store
import ../share/cover { Cover }
import ../share/money { Dollars }
import ../share/stage { Stage }
import ../share/years { academic_year }
import ./applicant { Applicant, Name, Terms }
import ./earlier_students
import ./event { Entry, Event }
import ./lapses
import ./plan { Plan }
import ./roles { Role }

// `role` and `has_left` follow the person's account, which a query can't read. people.stet changes
// the two together, and `State.rules` refuses a change that leaves them apart. `revision` counts
// those changes, so that one that's undone still shows.
pub data Person { name: Name, role: Role, has_left: Bool = false, revision: Int = 0 }

// The applicant who would get the money, the professor, and the applicant who has it.
pub type NoKey = (Text, Text, Text)

pub type State {
  pub people: store.Table<Text, Person> = store.Table(),         // by account id
  pub applicants: store.Table<Text, Applicant> = store.Table(),  // by id

  // By professor and year. Each row belongs to its professor.
  funds: store.Table<(Text, Int), Private<Dollars>> = store.Table(),

  // By applicant, professor and year.
  pub readonly pledges: store.Table<PledgeKey, Pledge> = store.Table(),
  raised_totals: store.Table<(Text, Int), Size> = store.Table(),  // by applicant and year
  spent_totals: store.Table<(Text, Int), Size> = store.Table(),   // by professor and year

  pub plans: store.Table<Text, Plan> = store.Table(),  // by the applicant whom each would complete

  // Whose plan was carried out last, so that the rules know which to compare a change with.
  last_carried_out: Text = "",

  // The moves that professors have said no to, each with an id.
  pub noes: store.Table<NoKey, Text> = store.Table(),

  // By applicant, and then in the order that things happened.
  pub history: store.Table<(Text, Text), Entry> = store.Table(),
}

pub State is store.Tables

pub fn State.is_student(self, applicant_id: Str) -> Bool {
  @applicants.get(applicant_id)?.is_student() == true
}

// This is for costs.stet. An applicant's history counts as part of them.
pub spec fn State.differs_only_in_applicants(self, other: State) -> Bool {
  identical(self, State { ..other, applicants: @applicants, history: @history })
}

pub const database = saved_state.Database<State>.new()

// Users sign in with an email address that they've shown is theirs. Their session is in a cookie.
pub const store_options: saved_state.Options = saved_state.Options {
  members: members.Options {
    token_transport: :cookie,
    names: :confirmed_emails,
    // This lets an administrator who leaves be removed by another.
    top_role: Role.administrator.rank,
  },
}

pub State is saved_state.Stored {
  keeps_members = true
  keeps_jobs = true
  staff_role = Role.administrator.rank  // The lowest rank for an export that takes `Staff`.

  // Whatever the change was, each plan that it has spoiled ends with it.
  fn add_to_change(_before: State, edit after: State, edit tx: saved_state.Tx) {
    stale = lapses.stale_plans(after)
    lapses.end_plans(edit after.plans, edit after.history, edit tx, stale)
    prove every id: Text {
      if after.plans.row(id) is some(plan) { lapses.may_stay_open(after, id, plan) }
    }
  }

  // This runs after every change, whichever mutation or job made it. If a rule is broken,
  // nothing is saved. state.tests breaks each one on purpose.
  fn rules(before: State, after: State, edit tx: saved_state.Tx) {
    // A new table won't compile until it's listed here, so that it isn't left without a rule.
    State {
      people,
      applicants: _,
      funds: _,
      pledges: _,
      raised_totals: _,
      spent_totals: _,
      plans: _,
      last_carried_out: _,
      noes: _,
      history: _,
    } = after

    is_administrator = tx.role >= Role.administrator.rank

    // ## Who changes the department's records

    kept_people = tx.keeps_rule(
      "only an administrator changes who is in the department",
      is_administrator or people.all_changes(before.people, (_, _, _) => false),
    )
    proved require kept_people

    // This one can't be proved, since the prover doesn't know what the library does to an account.
    tx.guard_rule("each person matches their account", people_match_accounts(after, tx))

    kept_records = tx.keeps_rule(
      "only an administrator changes applicants or funds",
      is_administrator
        or (leaves_funds_alone(before, after) and at_most_marks_students(before, after)),
    )
    proved require kept_records

    // ## Moving someone else's money

    // Unless it's a release, a change to someone else's pledge has to carry out a plan, exactly.
    if not changes_only_own_pledges_or_releases(before, after, tx) {
      kept_own_pledges = tx.keeps_rule(
        "professors change only their own pledges, except by a plan's last agreement",
        gives_last_agreement(before, after, tx),
      )
      proved require kept_own_pledges

      kept_whole_plans =
        tx.keeps_rule("a plan moves all of its money", takes_all_that_was_planned(before, after))
      proved require kept_whole_plans

      kept_other_money =
        tx.keeps_rule("a plan moves no other money", moves_only_what_was_planned(before, after))
      proved require kept_other_money

      kept_spending = tx.keeps_rule(
        "a plan changes nobody's total for any year",
        keeps_every_total(before, after),
      )
      proved require kept_spending

      kept_no_gap = tx.keeps_rule("a plan leaves no gap", completes_the_plans_applicant(after))
      proved require kept_no_gap

      kept_pay =
        tx.keeps_rule("a plan takes nothing from a student", spares_students(before, after))
      proved require kept_pay
    }

    // ## Answers to plans, and noes

    kept_answers = tx.keeps_rule(
      "a plan's moves are fixed, and nobody answers for anyone else",
      changes_only_own_answers(before, after, tx),
    )
    proved require kept_answers

    kept_noes = tx.keeps_rule(
      "a no is only said or taken back by its professor",
      changes_only_own_noes(before, after, tx),
    )
    proved require kept_noes

    // ## Offers and replies

    kept_offers = tx.keeps_rule(
      "an offer's pledges and costs don't change while it stands",
      leaves_offers_alone(before, after),
    )
    proved require kept_offers

    kept_replies = tx.keeps_rule("a reply follows an offer", replies_follow_offers(before, after))
    proved require kept_replies

    // ## Students, and what they were paid

    kept_students = tx.keeps_rule(
      "someone is a student from their acceptance until they're out of the running",
      students_follow_stages(before, after),
    )
    proved require kept_students

    kept_payments = tx.keeps_rule(
      "a student who may have been paid only goes out with an answer about that",
      records_what_was_paid(before, after, tx),
    )
    proved require kept_payments

    kept_past_years = tx.keeps_rule(
      "an administrator releases no year of a student's that's over",
      not is_administrator or keeps_students_past_years(before, after, tx),
    )
    proved require kept_past_years

    // ## Keeping applicants and their histories

    kept_applicants = tx.keeps_rule(
      "only someone who is out of the running is deleted",
      deletes_only_those_out(before, after),
    )
    proved require kept_applicants

    kept_history = tx.keeps_rule(
      "history is never rewritten, or written in another's name",
      only_adds_to_history(before, after, tx),
    )
    proved require kept_history

    kept_names = tx.keeps_rule(
      "each change of an applicant's name is recorded",
      records_new_names(before, after),
    )
    proved require kept_names
  }

  // These run after every change too, and a new release tests them on the rows that it starts with.
  fn invariants(before: State, after: State, edit checks: saved_state.Checks) {
    // ## The ledger adds up

    kept_keys =
      checks.keeps_rule("a pledge is saved under its own key", pledges_match_keys(before, after))
    proved require kept_keys

    kept_totals =
      checks.keeps_rule("each total is the sum of its pledges", totals_add_up(before, after))
    proved require kept_totals

    // ## Pledges stay within funds

    kept_limits = checks.keeps_rule(
      "nobody's pledges exceed their funds",
      pledges_rise_within_funds(before, after),
    )
    proved require kept_limits

    kept_funds = checks.keeps_rule(
      "funds aren't cut below what's pledged",
      funds_still_cover_pledges(before, after),
    )
    proved require kept_funds

    kept_professors =
      checks.keeps_rule("only a professor has funds", only_professors_have_funds(before, after))
    proved require kept_professors

    // ## Pledges and plans fit their applicants

    kept_years = checks.keeps_rule(
      "a pledge is for one of its applicant's years",
      pledges_fit_their_years(before, after),
    )
    proved require kept_years

    kept_cover =
      checks.keeps_rule("every year of an offer is covered", offers_are_covered(before, after))
    proved require kept_cover

    kept_releases = checks.keeps_rule(
      "someone who is out of the running holds no money",
      frees_money_of_those_out(before, after),
    )
    proved require kept_releases

    kept_plans = checks.keeps_rule(
      "every open plan could be carried out",
      lapses.stale_plans(after).is_empty(),
    )
    proved require kept_plans
  }
}
