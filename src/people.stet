// What administrators do to other people's accounts. They can also demote or disable each other.
// Nobody can change their own, so an administrator is always left.
//
// Nothing here sets a password or an address, since whoever can do that can sign in as anyone, and
// read what's private to them. People choose their own passwords, by a link that's mailed to them.
import calls { Edit }
import fields
import server/backend { After, Staff, Tx }
import server/members
import server/password_reset
import ./account_mail
import ./applicant { Name }
import ./funds
import ./roles
import ./roles { Role }
import ./state { database, State }

// If the role went to whoever joined first, a stranger could take over a new server. If no
// administrator can sign in, a new ADMIN_EMAIL adds another, who can then disable the old ones.
pub fn add_first_admin() {
  members.add_admin_from_env_with(
    "ADMIN_EMAIL",
    "ADMIN_PASSWORD",
    database,
    Role.administrator.rank,
    (draft, admin) => {
      // The library promises this, but the proof of `State.rules` can't see that.
      if draft.tx.role < Role.administrator.rank { panic("this change is the new administrator's") }
      draft.state.people.insert(admin.id, state.Person {
        name: "Department office",
        role: :administrator,
      })
    },
  )
}

pub data Person {
  key id: Text,
  name: Name,
  email: Text,
  role: Role,
  is_invited: Bool,
  is_disabled: Bool,
  may_change: Bool,
}

pub Person is fields.Fields

export query list(staff: Staff) -> List<Person> {
  database.members().list().items.map(member => Person {
    id: member.id,
    name: database.state().people.get(member.id)?.name else panic("each account has a name"),
    email: member.name,
    role: roles.with_rank(member.role),
    is_invited: member.invited,
    is_disabled: member.disabled,
    may_change: member.id != staff.id,
  })
}

// Adds a member, and mails them a link. Checking the mail settings needs a port, which a
// transaction can't use. So this returns `After`, and Invitation's `save` is the transaction.
export mutation invite(_: Staff, name: Name, email: Text, role: Role) -> After<Invitation, ()> {
  account_mail.check_can_send()
  After(Invitation { name, email, role })
}

data Invitation { name: Name, email: Text, role: Role }

Invitation is backend.Change {
  fn save(self, staff: Staff, edit db: State, edit tx: Tx) {
    // Everyone who was listed already is left as they were.
    claim every id: Text {
      (old db).people.row(id) is none or identical(db.people.row(id), (old db).people.row(id))
    }

    member = password_reset.invite(edit tx, @email, members.as_staff(staff), database)
    if db.people.has(member.id) {
      fail calls.invalid(
        "They've already been invited. For a new link, choose Invite again in their menu.",
        field: "email",
      )
    }

    members.set_role(edit tx, member.id, @role.rank, members.as_staff(staff), database)
    db.people.insert(member.id, state.Person { name: @name, role: @role })
  }
}

// Mails a new link to someone who hasn't accepted, which ends their old one.
export mutation invite_again(_: Staff, id: Text) -> After<NewLink, ()> {
  account_mail.check_can_send()
  After(NewLink { id })
}

data NewLink { id: Text }

NewLink is backend.Change {
  fn save(self, staff: Staff, edit _db: State, edit tx: Tx) {
    member = tx.members.get(@id) else fail calls.not_found("That person no longer has an account.")
    _ = password_reset.invite(edit tx, member.name, members.as_staff(staff), database)
  }
}

// Removes someone who hasn't accepted, which ends their link and frees their address.
export mutation withdraw(staff: Staff, edit db: State, edit tx: Tx, id: Text) {
  members.withdraw_invitation(edit tx, id, members.as_staff(staff), database)
  db.people.remove(id)
  funds.remove_all(edit db, id)
}

export mutation rename(_: Staff, edit db: State, id: Text, change: Edit<Name>) -> Name {
  person = db.people.get(id) else fail calls.not_found("That person no longer has an account.")
  name = change.over(person.name)
  db.people.put(id, state.Person { ..person, name })
  name
}

export mutation set_role(staff: Staff, edit db: State, edit tx: Tx, id: Text, role: Role) {
  members.set_role(edit tx, id, role.rank, members.as_staff(staff), database)
  _ = db.people.update(id, person => { person.role = role })
  if role is not :professor { funds.remove_all(edit db, id) }
}

// For someone who has left. They're signed out and can't sign in, and their rows stay.
export mutation set_disabled(
  staff: Staff,
  edit db: State,
  edit tx: Tx,
  id: Text,
  is_disabled: Bool,
) {
  if is_disabled {
    members.disable(edit tx, id, members.as_staff(staff), database)
  } else {
    members.enable(edit tx, id, members.as_staff(staff), database)
  }

  _ = db.people.update(id, person => { person.has_left = is_disabled })
}
