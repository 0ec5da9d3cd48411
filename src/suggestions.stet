// Points out tied-up money that would complete an applicant, and lets a professor move their part.
import calls { Seen }
import server/backend { Tx, User }
import ../share/cover { total_gap }
import ../share/money { Dollars }
import ../share/year_entry { Part }
import ./access
import ./access { Viewer }
import ./history
import ./open_plan { OpenPlan }
import ./plan { Plan }
import ./pledges
import ./state { NoKey, PledgeKey, State, has_same_totals, pledge_at }
import ./studentship { Studentship, is_short }
import ./tied_up { Move, is_tied_up, moves_to_complete, total_in, within_reach }

// `from_gap` is what the applicant who would lose the money lacks now.
pub data Step { move: Move, from_gap: Int, is_own: Bool }

// If the applicant has an open plan, `steps` has its moves in place of those that are suggested.
pub data Suggestion {
  key applicant_id: Text,
  name: Text,
  gap: Int,
  steps: List<Step>,
  may_propose: Bool,
  plan: OpenPlan?,
}

// All that suggestions are worked out from.
pub data Outlook { everyone: List<Studentship>, plans: Map<Text, Plan>, noes: Set<NoKey> }

pub fn Outlook.new(db: State, user: User) -> Outlook {
  Outlook {
    everyone: access.studentships(db, user),
    plans: access.plans(db, user),
    noes: access.noes(db, user),
  }
}

fn Outlook.find(self, id: Str) -> read Studentship? { @everyone.first_where(it => it.id == id) }

fn suggest(target: Studentship, outlook: Outlook, user: User) -> Suggestion? {
  claim if result is some(suggestion) and suggestion.plan is none {
    every step in suggestion.steps {
      step.move.to_id == suggestion.applicant_id and is_tied_up(step.move, outlook.everyone)
    }
  }

  claim if result is some(suggestion) { heeds(suggestion, outlook.noes) }

  viewer = Viewer.of(user)
  plan = outlook.plans.get(target.id)
  moves = if plan is some(fixed) {
    moves_of(fixed, target.id, outlook)
  } else {
    try moves_to_complete(target, outlook.everyone, outlook.noes)
  }

  Suggestion {
    applicant_id: target.id,
    name: target.name,
    gap: total_gap(target.covers),
    steps: moves.map(move => {
      holder = outlook.find(move.from_id) else panic("moves come from these")
      Step { move, from_gap: total_gap(holder.covers), is_own: move.professor_id == user.id }
    }),
    may_propose: plan is none and access.may_propose(viewer, moves),
    plan: plan.map(it => OpenPlan(it, target.id, moves, viewer)),
  }
}

fn moves_of(plan: Plan, to_id: Str, outlook: Outlook) -> List<Move> {
  plan.parts_by_pledge().map(((from_id, professor_id), parts) => {
    holder = outlook.find(from_id) else panic("an open plan only draws on the half-funded")
    backer = holder.backer(professor_id) else panic("an open plan's pledges hold what it takes")
    Move { professor_id, professor: backer.name, from_id, from: holder.name, to_id, parts }
  })
}

// `total` includes the suggestions on other pages.
pub data SuggestionPage { suggestions: List<Suggestion>, total: Int, has_more: Bool }

const page_size = 10

// Open plans come first, and then those that need the least money moved. Each is worked out from
// today's pledges, so two may want the same money. `with_unbacked` adds the suggestions for
// applicants that nobody has pledged to, and the first page is 0.
export query list(user: User, db: State, with_unbacked: Bool, page: Size) -> SuggestionPage {
  // Each may draw on every pledge, so a reply with them all would grow as the season's square.
  claim if succeeds { result.suggestions.size <= 10 }
  claim if succeeds {
    every it in result.suggestions { heeds(it, access.noes(db, user)) }
  }

  suggest_page(Outlook(db, user), user, with_unbacked, page)
}

fn suggest_page(outlook: Outlook, user: User, with_unbacked: Bool, page: Size) -> SuggestionPage {
  claim result.suggestions.size <= page_size
  claim every it in result.suggestions { heeds(it, outlook.noes) }

  targets = within_reach(outlook.everyone, outlook.noes)
    .filter(it => with_unbacked or not it.backers.is_empty() or outlook.plans.has(it.id))
    .sorted_by(it => (not outlook.plans.has(it.id), total_gap(it.covers)))
  page_of(targets, outlook, user, page)
}

// The open plans that await the caller, with those that move the least money first.
export query awaiting(user: User, db: State, page: Size) -> SuggestionPage {
  claim if succeeds { result.suggestions.size <= 10 }

  awaiting_page(Outlook(db, user), user, page)
}

fn awaiting_page(outlook: Outlook, user: User, page: Size) -> SuggestionPage {
  targets = outlook.everyone.filter(it => outlook.plans.get(it.id)?.awaits(user.id) == true)
  page_of(targets.sorted_by(it => total_gap(it.covers)), outlook, user, page)
}

// Each target has an open plan or is `within_reach`, so each has moves to show.
fn page_of(targets: [Studentship], outlook: Outlook, user: User, page: Size) -> SuggestionPage {
  claim result.suggestions.size <= page_size
  claim every it in result.suggestions { heeds(it, outlook.noes) }

  start = min(page * page_size, targets.size)
  end = min(start + page_size, targets.size)
  SuggestionPage {
    suggestions: targets[start..end].map(
      it => suggest(it, outlook, user) else panic("it's within reach")
    ),
    total: targets.size,
    has_more: end < targets.size,
  }
}

export query one(user: User, db: State, applicant_id: Text) -> Suggestion? {
  claim if succeeds and result is some(suggestion) { heeds(suggestion, access.noes(db, user)) }

  suggest_for_one(Outlook(db, user), user, applicant_id)
}

fn suggest_for_one(outlook: Outlook, user: User, applicant_id: Str) -> Suggestion? {
  suggest(try outlook.find(applicant_id), outlook, user)
}

// Lowers one of the caller's pledges and raises another, in one change. The move is worked out
// afresh, so money never leaves an applicant who has been completed in the meantime.
export mutation make_move(user: User, edit db: State, edit tx: Tx, seen: Seen<Move>) {
  claim if succeeds { has_same_totals(db, old db) }

  // The two pledges change by just what the professor was shown, and no other changes at all.
  claim if succeeds {
    every key: PledgeKey {
      pledge_at(db, key) == pledge_at(old db, key) + gain_at(key, seen.value, seen.value.parts)
    }
  }

  // Nobody who was ready for an offer loses money, and nor does a student.
  claim if succeeds { is_short(old db, seen.value.from_id) }
  claim if succeeds { not (old db).is_student(seen.value.from_id) }

  viewer = Viewer.making(tx)
  access.check_owns_pledge(viewer, seen.value.professor_id)
  move = current_move(db, user, seen.value)
    else fail calls.invalid("The pledges have changed, and that move is no longer suggested.")
  seen.check_unchanged(move)

  for done, part in move.parts {
    invariant has_same_totals(db, old db)
    invariant db.differs_only_in_pledges(old db, viewer.id, move.from_id, move.to_id)
    invariant done == 0
      or (viewer.role is :professor and is_open(db, move.from_id) and is_open(db, move.to_id))
    invariant done > 0 or identical(db, old db)
    invariant every key: PledgeKey {
      pledge_at(db, key) == pledge_at(old db, key) + gain_at(key, move, move.parts[..done])
    }

    left = db.pledged(move.from_id, viewer.id, part.year) - part.amount
    pledges.set_year(edit db, viewer, move.from_id, part.year, Dollars(left))
    raised = db.pledged(move.to_id, viewer.id, part.year) + part.amount
    pledges.set_year(edit db, viewer, move.to_id, part.year, Dollars(raised))
  }

  history.note(edit db, edit tx, move.from_id, :moved_away(move.to_id, move.parts))
  history.note(edit db, edit tx, move.to_id, :moved_here(move.from_id, move.parts))
}

fn current_move(db: State, user: User, seen: Move) -> Move? {
  claim if result is some(move) { move.from_id != move.to_id and is_short(db, move.from_id) }
  claim if result is some(move) { not db.is_student(move.from_id) }

  moves = try current_moves(db, user, seen.to_id)
  copy try moves.first_where(
    it => it.from_id == seen.from_id and it.professor_id == seen.professor_id
  )
}

// The moves that would complete an applicant now, whether or not a plan has taken their place.
pub fn current_moves(db: State, user: User, to_id: Str) -> List<Move>? {
  outlook = Outlook(db, user)
  moves_to_complete(try outlook.find(to_id), outlook.everyone, outlook.noes)
}

// How much these parts of a move add to one pledge.
spec fn gain_at(key: PledgeKey, move: Move, parts: [Part]) -> Int {
  (applicant_id, professor_id, year) = key
  if professor_id != move.professor_id { return 0 }
  if applicant_id == move.from_id { return -total_in(parts, year) }
  if applicant_id == move.to_id { total_in(parts, year) } else { 0 }
}

spec fn is_open(db: State, id: Str) -> Bool { db.applicants.row(id)?.stage is some(:open) }

// It asks for no move that has been said no to. `State.invariants` says the same of an open plan.
spec fn heeds(suggestion: Suggestion, noes: Set<NoKey>) -> Bool {
  suggestion.plan is not none or every step in suggestion.steps {
    not noes.has((suggestion.applicant_id, step.move.professor_id, step.move.from_id))
  }
}
