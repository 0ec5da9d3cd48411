// These tests break each rule in `State.rules` on purpose. The mutations never do, so nothing else
// would notice if a rule were weakened or removed. The same works for a rule that you add.

// Returns whether the rules let `user_id` make this edit.
fn is_allowed(user_id: Str, role: Int = 0, make_edit: fn(edit State)) -> Bool {
  var before = State {}
  var after = copy before, tx = saved_state.fake_tx(user_id, Moment.epoch(), role)
  make_edit(edit after)
  saved_state.run_rules(before, after, edit tx)
  tx.broken_rule is none  // It's an Error, whose text() is the rule's message, or else its name.
}

test "only an administrator changes who is in the department" {
  bo = Person { name: "Bo", role: :administrator }
  expect is_allowed("ann", Role.administrator.rank, current => current.people.put("bo", bo))
  expect not is_allowed("bo", current => current.people.put("bo", bo))
}

test "only an administrator changes an applicant" {
  ines = Applicant {
    profile: applicant.Profile { name: "Ines" },
    terms: applicant.Terms { first_year: 2027, costs: [100, 100] },
  }

  expect is_allowed("ann", Role.administrator.rank, current => current.applicants.put("ines", ines))
  expect not is_allowed("bo", current => current.applicants.put("ines", ines))
}

test "only an administrator changes funds" {
  more = Private("bo", Dollars(500))
  expect is_allowed(
    "ann",
    Role.administrator.rank,
    current => current.funds.put(("bo", 2027), more),
  )
  expect not is_allowed("bo", current => current.funds.put(("bo", 2027), more))
}
