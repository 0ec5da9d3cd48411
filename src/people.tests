import tasks
import test_tabs { css }
import server/scenarios { anonymous, checkpoint }
import ./account
import ./helpers {
  address_of, change_disabled, change_role, id_of, invited, mailed_code, seen_account, set_funds,
  signed_in,
}
import ./main { play }
import ./people
import ./portfolio
import ./reset
import ./roles { Role }

test "an administrator invites another, demotes them, and disables them" with scenarios, test_tabs {
  play(() => {
    (office, since) = (signed_in("admin").open_tab("/"), checkpoint())
    office.click("People")
    office.click("Invite someone")
    office.type("Their name", "ann")
    office.type("Their email", "ann@example.com")
    office.type("Their role", "Administrator")
    office.click("Send invitation")
    anonymous().send(Server.reset.set_password(mailed_code("ann", since), "a-password"))

    ann = signed_in("ann")
    expect ann.send(Server.people.list()).size == 2
    office.click("Change ann")
    office.click("Make professor")
    expect ann.send(Server.people.list()) fails e and e.kind is :forbidden
    office.click("Change ann")
    office.click("Disable account")
    expect ann.send(Server.people.list()) fails e and e.kind is :signed_out
  })
}

test "a professor can't invite anyone, give a role or disable an account" with scenarios {
  play(() => {
    ((ann, ann_id), (_, bo_id)) = (invited("ann"), invited("bo"))
    inviting = Server.people.invite("cy", "cy@example.com", :professor)
    expect ann.send(inviting) fails e and e.kind is :forbidden
    admin = signed_in("admin")
    promoting = Server.people.set_role(seen_account(admin, ann_id), :administrator)
    expect ann.send(promoting) fails e and e.kind is :forbidden
    disabling = Server.people.set_disabled(seen_account(admin, bo_id), true)
    expect ann.send(disabling) fails e and e.kind is :forbidden
  })
}

test "an administrator can disable another, even the first, but not themselves" with scenarios {
  play(() => {
    ((ann, ann_id), first) = (invited("ann", :administrator), signed_in("admin"))
    change_disabled(ann, id_of(ann, "admin"), true)
    expect first.send(Server.people.list()) fails e and e.kind is :signed_out
    expect change_disabled(ann, ann_id, true) fails e and e.kind is :forbidden
  })
}

test "an invitee can be renamed, given funds and invited again, before they accept"
    with scenarios, test_tabs {
  play(() => {
    admin = signed_in("admin")
    admin.send(Server.people.invite("Anne", address_of("ann"), :professor))
    set_funds(admin, id_of(admin, "ann"), [500])
    test_tabs.wait(200h)

    (office, since) = (admin.open_tab("/people"), checkpoint())
    office.click("Change Anne")
    office.click("Rename")
    office.type("Their name", "Ann")
    office.click("Save")
    office.click("Change Ann")
    office.click("Invite again")
    anonymous().send(Server.reset.set_password(mailed_code("ann", since), "a-password"))
    expect signed_in("ann").send(Server.account.me()).name == "Ann"
    expect signed_in("ann").send(Server.portfolio.mine()).years[0].free == 500
  })
}

test "a withdrawn invitation, or a promotion, takes someone off the table of funds"
    with scenarios, test_tabs {
  play(() => {
    (admin, (_, bo_id)) = (signed_in("admin"), invited("bo"))
    admin.send(Server.people.invite("ann", address_of("ann"), :professor))
    for id in [id_of(admin, "ann"), bo_id] { set_funds(admin, id, [500]) }

    office = admin.open_tab("/people")
    office.click("Change ann")
    office.click("Withdraw invitation")
    office.click("Change bo")
    office.click("Make administrator")
    office.click("OK")
    expect office.texts(css("tbody .name")) == ["bo", "Department office"]
    expect admin.send(Server.funds.list()).professors.is_empty()
  })
}

test "inviting an address a second time doesn't rename or promote its invitee, or erase their funds"
    with scenarios {
  play(() => {
    admin = signed_in("admin")
    admin.send(Server.people.invite("ann", address_of("ann"), :professor))
    set_funds(admin, id_of(admin, "ann"), [500])
    (everyone, budgets) = (admin.send(Server.people.list()), admin.send(Server.funds.list()))

    inviting =
      Server.people.invite("Annie", each("ann@example.com", "Ann@Example.com"), :administrator)
    expect admin.send(inviting) fails e and e.message.contains("already been invited")
    expect admin.send(Server.people.list()) == everyone
    expect admin.send(Server.funds.list()) == budgets
  })
}

test "a new link that's asked for late doesn't undo a demotion" with scenarios, test_tabs {
  play(() => {
    admin = signed_in("admin")
    admin.send(Server.people.invite("ann", address_of("ann"), :administrator))
    office = admin.open_tab("/people")
    office.set_network(:late_request(5s))
    office.click("Change ann")
    office.click("Invite again")

    change_role(admin, id_of(admin, "ann"), :professor)
    set_funds(admin, id_of(admin, "ann"), [500])
    test_tabs.wait(1m)
    expect admin.send(Server.people.list()).map(it => it.role) == [Role.administrator, :professor]
    expect admin.send(Server.funds.list()).professors[0].years[1].funds == 500
  })
}

test "a new link is only for an invitee whose account is enabled" with scenarios, test_tabs {
  play(() => {
    (admin, (_, bo_id)) = (signed_in("admin"), invited("bo"))
    admin.send(Server.people.invite("ann", address_of("ann"), :professor))
    change_disabled(admin, id_of(admin, "ann"), true)
    for id in [id_of(admin, "ann"), bo_id] {
      expect admin.send(Server.people.invite_again(id)) fails e and e.code == "taken"
    }

    expect admin.send(Server.people.invite_again("nobody")) fails e and e.kind is :not_found
    office = admin.open_tab("/people")
    office.click("Change ann")
    expect office.is_visible("Withdraw invitation") and not office.is_visible("Invite again")
  })
}

test "a press that arrives late doesn't undo a newer change to an account"
    with scenarios, test_tabs {
  (item, role, is_disabled) = each<(Str, Role, Bool)>(
    ("Enable account", :professor, true),
    ("Disable account", :professor, false),
    ("Make administrator", :professor, false),
    ("Make professor", :administrator, false),
    ("Withdraw invitation", :professor, false),
  )

  play(() => {
    admin = signed_in("admin")
    admin.send(Server.people.invite("ann", address_of("ann"), role))
    ann_id = id_of(admin, "ann")
    change_disabled(admin, ann_id, is_disabled)
    office = admin.open_tab("/people")
    office.set_network(:late_request(5s))
    office.click("Change ann")
    office.click(item)
    if item == "Make administrator" { office.click("OK") }

    // Meanwhile the account is changed, and changed back.
    if item.starts_with("Make") {
      for it in Role.all.filter(it => it != role) + [role] { change_role(admin, ann_id, it) }
    } else {
      for it in [not is_disabled, is_disabled] { change_disabled(admin, ann_id, it) }
    }

    everyone = admin.send(Server.people.list())
    test_tabs.wait(1m)
    expect admin.send(Server.people.list()) == everyone
  })
}

test "a list of people that's read during a change is the one from before it, or from after"
    with scenarios {
  play(() => {
    admin = signed_in("admin")
    admin.send(Server.people.invite("ann", address_of("ann"), :professor))
    (before, ann) = (admin.send(Server.people.list()), seen_account(admin, id_of(admin, "ann")))
    change = each(
      Server.people.withdraw(ann),
      Server.people.invite("bo", address_of("bo"), :administrator),
      Server.people.set_role(ann, :administrator),
      Server.people.set_disabled(ann, true),
    )

    simulate(only: [], () => {
      lists = tasks.map_index(4, i => {
        if i == 0 { admin.send(change) }
        admin.send(Server.people.list())
      })

      expect lists[0] != before and lists.all(it => it == before or it == lists[0])
    })
  })
}
