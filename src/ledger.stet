// The pledges, and their totals. Only this file writes those tables, so that they stay in step.
part of state

// One professor's pledge to one applicant, for one year.
pub data Pledge { applicant_id: Text, professor_id: Text, year: Int, amount: Dollars }
  where amount > 0

pub type PledgeKey = (Text, Text, Int)

pub fn State.pledged(self, applicant_id: Str, professor_id: Str, year: Int) -> Dollars {
  pledge = @pledges.get((applicant_id, professor_id, year)) else return 0
  is_in_place = pledge.applicant_id == applicant_id
    and pledge.professor_id == professor_id
    and pledge.year == year
  if not is_in_place { panic("a pledge is saved under its own key") }
  pledge.amount
}

// All that's pledged to an applicant for a year.
pub fn State.raised(self, applicant_id: Str, year: Int) -> Size {
  @raised_totals.get((applicant_id, year)) else 0
}

// All that a professor has pledged for a year.
pub fn State.spent(self, professor_id: Str, year: Int) -> Size {
  @spent_totals.get((professor_id, year)) else 0
}

pub fn State.covers(self, applicant_id: Str, terms: Terms) -> List<Cover> {
  List.filled_by(terms.costs.size, i => {
    year = terms.first_year + i
    Cover { year, cost: terms.costs[i], pledged: @raised(applicant_id, year) }
  })
}

// The professors who have a pledge to an applicant.
pub fn State.backer_ids(self, applicant_id: Str) -> List<Text> {
  Set.of(@pledges.keys_in(:under(applicant_id)).map(key => copy key.1)).keys()
}

// This checks nothing. Its callers refuse in their own words, and `State.rules` has the last say.
pub fn State.set_pledge(
  edit self,
  applicant_id: Str,
  professor_id: Str,
  year: Int,
  amount: Dollars,
) {
  increase = amount - @pledged(applicant_id, professor_id, year)
  if increase == 0 { return }

  key: PledgeKey = (applicant_id, professor_id, year)
  if amount == 0 {
    @pledges.remove(key)
  } else {
    @pledges.put(key, Pledge { applicant_id, professor_id, year, amount })
  }

  @raised_totals.put((applicant_id, year), @raised(applicant_id, year) + increase)
  @spent_totals.put((professor_id, year), @spent(professor_id, year) + increase)
}

// Gives every pledge to an applicant back to its professor.
pub fn State.release_pledges(edit self, applicant_id: Str) {
  claim @pledges.count_in(:under(applicant_id)) == 0

  keys = @pledges.keys_in(:under(applicant_id))
  for done, (_, professor_id, year) in keys {
    invariant every key: PledgeKey {
      if key.0 == applicant_id and @pledges.row(key) is not none { keys[done..].has(key) }
    }

    @set_pledge(applicant_id, professor_id, year, 0)
  }
}

// Makes all of a plan's moves. This is the only code that moves money for someone else.
pub fn State.carry_out(edit self, to_id: Str, plan: Plan) {
  for key in plan.takes.keys() {
    (from_id, professor_id, year) = key
    left = @pledged(from_id, professor_id, year) - plan.takes[key]
    @set_pledge(from_id, professor_id, year, Dollars(left))
    raised = @pledged(to_id, professor_id, year) + plan.takes[key]
    @set_pledge(to_id, professor_id, year, Dollars(raised))
  }
}
