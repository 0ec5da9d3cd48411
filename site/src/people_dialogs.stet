// The forms of the People screen.
import editing { Draft }
import widgets/dialog
import widgets/toasts
import ../../src/people { ListedPerson }
import ../../src/roles { Role }
import ./layout { Field }

pub view InviteDialog(on.close) {
  <dialog.Dialog aria-label="Invitation" on.close={on.close()}>
    <h2>"Invitation"</h2>
    <form
      on.submit={
        await Server.people.invite(form)
        toasts.show("The invitation is on its way.", kind: :success)
        on.close()
      }
    >
      <Field label="Their name" name="name" required autocomplete="off"/>
      <Field label="Their email" name="email" type="email" required autocomplete="off"/>
      <label>
        "Their role"
        <select name="role">
          for role in Role.all key role { <option value={role}>{role.title}</option> }
        </select>
      </label>
      <small class="muted">
        "An administrator can demote or disable any other, including you."
      </small>
      <footer>
        <button type="button" on.click={on.close()}>"Cancel"</button>
        <button class="primary">"Send invitation"</button>
      </footer>
    </form>
  </dialog.Dialog>
}

pub view RenameDialog(person: ListedPerson, on.close) {
  var draft = Draft.of(person.name)

  <dialog.Dialog aria-label="Rename" on.close={on.close()}>
    <h2>"Rename {person.email}"</h2>
    <form
      edits={edit @draft}
      key={person.id}
      on.submit={
        await Server.people.rename(person.id, form)
        on.close()
      }
    >
      <Field label="Their name" value={edit @draft} required autocomplete="off"/>
      <footer>
        <button type="button" on.click={on.close()}>"Cancel"</button>
        <button class="primary">"Save"</button>
      </footer>
    </form>
  </dialog.Dialog>
}
