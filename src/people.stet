// What administrators do to other people's accounts. They can also demote or disable each other.
// Nobody can change their own, so an administrator is always left.
//
// Nothing here sets a password or an address, since whoever can do that can sign in as anyone, and
// read what's private to them. People choose their own passwords, by a link that's mailed to them.
import calls { Edit, Seen }
import fields
import server/backend { After, Staff, Tx }
import server/members
import server/password_reset
import ./account_mail
import ./applicant { Name }
import ./funds
import ./roles { Role }
import ./state { database, Person, State }

// If the role went to whoever joined first, a stranger could take over a new server. If no
// administrator can sign in, a new ADMIN_EMAIL adds another, who can then disable the old ones.
pub fn add_first_admin() {
  members.add_admin_from_env_with(
    "ADMIN_EMAIL",
    "ADMIN_PASSWORD",
    database,
    Role.administrator.rank,
    (draft, admin) => {
      // The library promises this, but the proof of `State.rules` can't see that.
      if draft.tx.role < Role.administrator.rank { panic("this change is the new administrator's") }
      draft.state.people.insert(admin.id, Person {
        name: "Department office",
        role: :administrator,
      })
    },
  )
}

// A row of the People screen, which joins a saved `Person` with their account.
pub data ListedPerson {
  key id: Text,
  name: Name,
  email: Text,
  role: Role,
  is_invited: Bool,
  is_disabled: Bool,
  may_change: Bool,
  revision: Int,
}

pub ListedPerson is fields.Fields

// A change can come between these two reads, so an account may be that of an invitation which has
// just been withdrawn.
export query list(staff: Staff) -> List<ListedPerson> {
  accounts = database.members().list().items
  db = database.state()
  accounts.filter_map(member => {
    saved = try db.people.get(member.id)
    ListedPerson {
      id: member.id,
      name: saved.name,
      email: member.name,
      role: saved.role,
      is_invited: member.invited,
      is_disabled: saved.has_left,
      may_change: member.id != staff.id,
      revision: saved.revision,
    }
  })
}

// Adds a member, and mails them a link. Checking the mail settings needs a port, which a
// transaction can't use. So this returns `After`, and Invitation's `save` is the transaction.
export mutation invite(_: Staff, name: Name, email: Text, role: Role) -> After<Invitation, ()> {
  account_mail.check_can_send()
  After(Invitation { name, email, role })
}

data Invitation { name: Name, email: Text, role: Role }

Invitation is backend.Change {
  fn save(self, staff: Staff, edit db: State, edit tx: Tx) {
    // Everyone who was listed already is left as they were.
    claim every id: Text {
      (old db).people.row(id) is none or identical(db.people.row(id), (old db).people.row(id))
    }

    member = password_reset.invite(edit tx, @email, members.as_staff(staff), database)
    if db.people.has(member.id) {
      fail calls.invalid(
        "They've already been invited. For a new link, choose Invite again in their menu.",
        field: "email",
      )
    }

    members.set_role(edit tx, member.id, @role.rank, members.as_staff(staff), database)
    db.people.insert(member.id, Person { name: @name, role: @role })
  }
}

// Mails a new link to someone who hasn't accepted, which ends their old one.
export mutation invite_again(_: Staff, id: Text) -> After<NewLink, ()> {
  account_mail.check_can_send()
  After(NewLink { id })
}

data NewLink { id: Text }

NewLink is backend.Change {
  fn save(self, staff: Staff, edit _db: State, edit tx: Tx) {
    member = tx.members.get(@id) else fail no_account()
    _ = password_reset.invite(edit tx, member.name, members.as_staff(staff), database)
  }
}

// What a change to someone's account is decided on. It leaves out their name and whether they've
// accepted, which can change harmlessly.
pub data Account { id: Text, revision: Int }

// Returns the account's id, unless it has changed since the administrator saw it.
fn unchanged_id(db: State, seen: Seen<Account>) -> Text {
  id = seen.value.id
  saved = db.people.get(id) else fail no_account()
  seen.check_unchanged(Account { id, revision: saved.revision })
  id
}

fn no_account() -> calls.CallError { calls.not_found("That person no longer has an account.") }

// Removes someone who hasn't accepted, which ends their link and frees their address.
export mutation withdraw(staff: Staff, edit db: State, edit tx: Tx, seen: Seen<Account>) {
  id = unchanged_id(db, seen)
  members.withdraw_invitation(edit tx, id, members.as_staff(staff), database)
  db.people.remove(id)
  funds.remove_all(edit db, id)
}

export mutation rename(_: Staff, edit db: State, id: Text, change: Edit<Name>) -> Name {
  person = db.people.get(id) else fail no_account()
  name = change.over(person.name)
  db.people.put(id, Person { ..person, name })
  name
}

export mutation set_role(
  staff: Staff,
  edit db: State,
  edit tx: Tx,
  seen: Seen<Account>,
  role: Role,
) {
  id = unchanged_id(db, seen)
  members.set_role(edit tx, id, role.rank, members.as_staff(staff), database)
  _ = db.people.update(id, person => {
    person.role = role
    person.revision += 1
  })

  if role is not :professor { funds.remove_all(edit db, id) }
}

// For someone who has left. They're signed out and can't sign in, and their rows stay.
export mutation set_disabled(
  staff: Staff,
  edit db: State,
  edit tx: Tx,
  seen: Seen<Account>,
  is_disabled: Bool,
) {
  id = unchanged_id(db, seen)
  if is_disabled {
    members.disable(edit tx, id, members.as_staff(staff), database)
  } else {
    members.enable(edit tx, id, members.as_staff(staff), database)
  }

  _ = db.people.update(id, person => {
    person.has_left = is_disabled
    person.revision += 1
  })
}
