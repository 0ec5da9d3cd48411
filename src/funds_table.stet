// The professors' funds. That table is private, so no other module can test a guess at a row, or
// see which years have one. main.stet lists the code that may read them.
part of state

// This checks nothing. access.stet says who may see whose.
pub fn State.funds_of(self, professor_id: Str, year: Int) -> Dollars {
  stored = @funds.get((professor_id, year)) else return 0
  stored.read(private_rows.read_as(professor_id)) else 0
}

// With none, it's as if nothing had been entered for that year.
pub fn State.set_funds(edit self, professor_id: Str, year: Int, amount: Dollars?) {
  // privacy.stet varies the funds with this, and would prove nothing if it didn't set them.
  claim @funds_of(professor_id, year) == (amount else 0)

  if amount is some(dollars) {
    @funds.put((professor_id, year), Private(professor_id, dollars))
  } else {
    @funds.remove((professor_id, year))
  }
}

pub data StillPledged {}

pub fn State.erase_funds(edit self, professor_id: Str) {
  claim if succeeds { @funds.count_in(:under(professor_id)) == 0 }
  claim has_only_lost_funds(self, old self, professor_id)

  keys = @funds.keys_in(:under(professor_id))
  for done, (_, year) in keys {
    invariant every key: (Text, Int) {
      if key.0 == professor_id and @funds.row(key) is not none { keys[done..].has(key) }
    }

    invariant has_only_lost_funds(self, old self, professor_id)

    if @spent(professor_id, year) > 0 { fail StillPledged {} }
    @funds.remove((professor_id, year))
  }
}

spec fn has_only_lost_funds(db: State, before: State, professor_id: Str) -> Bool {
  every key: (Text, Int) {
    identical(db.funds.row(key), before.funds.row(key))
      or (key.0 == professor_id and db.funds.row(key) is none and before.spent(key.0, key.1) == 0)
  }
}

// This is for the proof of a loop that sets funds.
pub spec fn State.new_funds_cover_pledges(self, before: State, professor_id: Str) -> Bool {
  every key: (Text, Int) {
    identical(@funds.row(key), before.funds.row(key))
      or (key.0 == professor_id
        and (@spent_totals.row(key) else 0) <= amount_of(@funds.row(key), key.0))
  }
}

// This is for the proof of a loop that sets funds just before an applicant's pledges are released.
pub spec fn State.new_funds_cover_other_pledges(self, before: State, applicant_id: Str) -> Bool {
  every key: (Text, Int) {
    identical(@funds.row(key), before.funds.row(key))
      or @spent(key.0, key.1) - @pledged(applicant_id, key.0, key.1)
        <= amount_of(@funds.row(key), key.0)
  }
}

// This is for privacy.stet.
pub spec fn State.differs_only_in_funds(self, other: State) -> Bool {
  identical(self, State { ..other, funds: @funds })
}
