// The list of accounts. For a professor the query is refused, and they get the error page.
import calls
import icons { Icon }
import extra/data_table
import widgets/dialog
import widgets/menus
import widgets/toasts
import ../../src/people { Account, ListedPerson }
import ../../src/roles { Role }
import ./layout { PersonName, Shell }
import ./people_dialogs { InviteDialog, RenameDialog }

view PeopleScreen() at "/people" in Shell {
  live everyone = await Server.people.list()
  live columns = [
    data_table.column("name", "Name", cell_class: "wrap"),
    data_table.column("email", "Email", cell_class: "wrap"),
    data_table.column("role", "Role"),
    data_table.column("account", "Account", has_data: false),
    data_table.actions_column("Changes"),
  ]
  live table = data_table.table(
    @everyone,
    person => person.id,
    @columns,
    default_sort: "name",
    is_paged: false,
  )
  var is_inviting = false
  var renaming_id: Text? = none

  <title>"People"</title>
  <header>
    <hgroup><h1>"People"</h1><p>"Only those who are invited here can sign in."</p></hgroup>
    <button class="primary" on.click={@is_inviting = true}>
      <Icon name={icons.plus}/>"Invite someone"
    </button>
  </header>
  <data_table.Table table={@table} label="People">
    view cell(person, field) {
      match field {
        "name" => <PersonName name={person.name}/>
        "email" => "{person.email}"
        "role" => "{person.role.title}"
        "account" => <AccountStatus person={person}/>
        else => <PersonMenu person={person} on.rename={@renaming_id = person.id}/>
      }
    }
  </data_table.Table>
  if @is_inviting { <InviteDialog on.close={@is_inviting = false}/> }
  for person in @everyone if person.id == @renaming_id {
    <RenameDialog person={person} on.close={@renaming_id = none}/>
  }
}

view AccountStatus(person: ListedPerson) {
  if person.is_disabled {
    <span class="status danger">"Disabled"</span>
  } else if person.is_invited {
    <span class="status warning">"Invited"</span>
  } else {
    <span class="status success">"Active"</span>
  }
}

view PersonMenu(person: ListedPerson, on.rename) {
  live shown = calls.deciding_on(Account { id: person.id, revision: person.revision })

  action give_role(role: Role) {
    skip if running

    detail = "Only professors pledge and have funds, so any funds on record are erased."
    if role is :professor
        or await dialog.confirm("Make {person.name} an administrator?", detail: detail) {
      await Server.people.set_role(@shown.seen, role)
    }
  }

  action invite_again() {
    skip if running

    await Server.people.invite_again(person.id)
    toasts.show("A new link is on its way.", kind: :success)
  }

  <menus.Menu class="ghost icon" aria-label="Change {person.name}">
    view label() { <Icon name={icons.ellipsis}/> }
    <menus.MenuItem on.click={on.rename()}>"Rename"</menus.MenuItem>
    if person.may_change {
      for role in Role.all.filter(it => it != person.role) key role {
        <menus.MenuItem on.click={give_role(role)}>"Make {role.name}"</menus.MenuItem>
      }
      <menus.MenuItem
        on.click={await Server.people.set_disabled(@shown.seen, not person.is_disabled)}
      >
        if person.is_disabled { "Enable account" } else { "Disable account" }
      </menus.MenuItem>
    }
    if person.is_invited {
      if not person.is_disabled {
        <menus.MenuItem on.click={invite_again()}>"Invite again"</menus.MenuItem>
      }
      <menus.MenuItem on.click={await Server.people.withdraw(@shown.seen)}>
        "Withdraw invitation"
      </menus.MenuItem>
    }
  </menus.Menu>
}
