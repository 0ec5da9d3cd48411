// The pledges, and their totals. Only this file writes those tables, so that they stay in step.
part of state

// One professor's pledge to one applicant, for one year.
pub data Pledge { applicant_id: Text, professor_id: Text, year: Int, amount: Dollars }
  where amount > 0

pub type PledgeKey = (Text, Text, Int)

pub fn State.pledged(self, applicant_id: Str, professor_id: Str, year: Int) -> Dollars {
  pledge = @pledges.get((applicant_id, professor_id, year)) else return 0
  is_in_place = pledge.applicant_id == applicant_id
    and pledge.professor_id == professor_id
    and pledge.year == year
  if not is_in_place { panic("a pledge is saved under its own key") }
  pledge.amount
}

// All that's pledged to an applicant for a year.
pub fn State.raised(self, applicant_id: Str, year: Int) -> Size {
  @raised_totals.get((applicant_id, year)) else 0
}

// All that a professor has pledged for a year.
pub fn State.spent(self, professor_id: Str, year: Int) -> Size {
  @spent_totals.get((professor_id, year)) else 0
}

pub fn State.covers(self, applicant_id: Str, terms: Terms) -> List<Cover> {
  List.filled_by(terms.costs.size, i => {
    year = terms.first_year + i
    Cover { year, cost: terms.costs[i], pledged: @raised(applicant_id, year) }
  })
}

// The professors who have a pledge to an applicant.
pub fn State.backer_ids(self, applicant_id: Str) -> List<Text> {
  Set.of(@pledges.keys_in(:under(applicant_id)).map(key => copy key.1)).keys()
}

// This checks nothing. Its callers refuse in their own words, and `State.rules` has the last say.
pub fn State.set_pledge(
  edit self,
  applicant_id: Str,
  professor_id: Str,
  year: Int,
  amount: Dollars,
) {
  increase = amount - @pledged(applicant_id, professor_id, year)
  if increase == 0 { return }

  key: PledgeKey = (applicant_id, professor_id, year)
  if amount == 0 {
    @pledges.remove(key)
  } else {
    @pledges.put(key, Pledge { applicant_id, professor_id, year, amount })
  }

  @raised_totals.put((applicant_id, year), @raised(applicant_id, year) + increase)
  @spent_totals.put((professor_id, year), @spent(professor_id, year) + increase)
}

// Gives every pledge to an applicant back to its professor.
pub fn State.release_pledges(edit self, applicant_id: Str) {
  claim @pledges.count_in(:under(applicant_id)) == 0

  keys = @pledges.keys_in(:under(applicant_id))
  for done, (_, professor_id, year) in keys {
    invariant every key: PledgeKey {
      if key.0 == applicant_id and @pledges.row(key) is not none { keys[done..].has(key) }
    }

    invariant every who: Text {
      every when: Int {
        @spent(who, when) - (old self).spent(who, when)
          == @pledged(applicant_id, who, when) - (old self).pledged(applicant_id, who, when)
      }
    }

    @set_pledge(applicant_id, professor_id, year, 0)
  }
}

// Makes all of a plan's moves. This is the only code that moves money for someone else.
pub inline fn State.carry_out(edit self, to_id: Str, plan: Plan) {
  require plan.takes.all((key, _) => key.0 != to_id)

  @last_carried_out = to_id
  keys = plan.takes.keys()
  for done, key in keys {
    invariant has_same_totals(self, old self)
    invariant every other: PledgeKey {
      identical(@pledges.row(other), (old self).pledges.row(other))
        or (is_own(self, other) and plan.takes.has(other))
        or (is_own(self, other)
          and other.0 == to_id
          and any asked, _ in plan.takes { asked.1 == other.1 })
    }

    invariant has_made_moves(self, old self, to_id, plan, keys[..done])

    (from_id, professor_id, year) = key
    left = @pledged(from_id, professor_id, year) - plan.taken(key)
    @set_pledge(from_id, professor_id, year, Dollars(left))
    raised = @pledged(to_id, professor_id, year) + plan.taken(key)
    @set_pledge(to_id, professor_id, year, Dollars(raised))
  }
}

// ## For the claims

// No money has appeared or gone, or passed to another year or another professor.
pub spec fn has_same_totals(db: State, before: State) -> Bool {
  every id: Text {
    every year: Int { db.spent(id, year) == before.spent(id, year) }
  }
}

pub spec fn pledge_at(db: State, key: PledgeKey) -> Int { db.pledges.row(key)?.amount else 0 }

// Only this professor's pledges to these two applicants have changed, and only their totals.
pub spec fn State.differs_only_in_pledges(
  self,
  before: State,
  professor_id: Str,
  a: Str,
  b: Str,
) -> Bool {
  every key: PledgeKey {
    identical(@pledges.row(key), before.pledges.row(key))
      or ((key.0 == a or key.0 == b) and key.1 == professor_id and is_own(self, key))
  }
    and every key: (Text, Int) {
      key.0 == a or key.0 == b or identical(@raised_totals.row(key), before.raised_totals.row(key))
    }
}

spec fn is_own(db: State, key: PledgeKey) -> Bool {
  (db.pledges.row(key)?.professor_id else key.1) == key.1
}

// What the plan takes from these pledges has gone to its applicant, under the same professors and
// years, and nothing else has changed.
pub spec fn has_made_moves(
  db: State,
  before: State,
  to_id: Str,
  plan: Plan,
  keys: [PledgeKey],
) -> Bool {
  every key: PledgeKey {
    if key.0 == to_id {
      pledge_at(db, key)
        == pledge_at(before, key)
          + keys.sum(it => if it.1 == key.1 and it.2 == key.2 { plan.taken(it) } else { 0 })
    } else if keys.has(key) {
      pledge_at(db, key) == pledge_at(before, key) - plan.taken(key)
    } else {
      identical(db.pledges.row(key), before.pledges.row(key))
    }
  }
    and every year: Int {
      db.raised(to_id, year)
        == before.raised(to_id, year)
          + keys.sum(it => if it.2 == year { plan.taken(it) } else { 0 })
    }
    and every id: Text {
      every year: Int {
        id == to_id
          or db.raised(id, year) == before.raised(id, year)
          or (db.raised(id, year) < before.raised(id, year) and keys.any(it => it.0 == id))
      }
    }
}
