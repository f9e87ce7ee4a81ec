// A manager's list of accounts. For anyone else the query is refused, and they get the error page.
import editing { Draft }
import locale
import widgets/dialog
import widgets/toasts
import ../../src/account { UserName }
import ../../src/people { Person, Uninvited }
import ../../src/roles { Role }
import ./layout { Field, FormButtons, Shell }

view PeopleScreen() at "/people" in Shell {
  live everyone = await Server.people.list()

  <title>"People"</title>
  <main class="flow narrow">
    <h1>"People"</h1>
    <ul class="list">
      for person in @everyone { <PersonRow person={person}/> }
    </ul>
    <h2>"Invite someone"</h2>
    <form
      class="card"
      on.submit={
        await Server.people.invite(form)
        form.reset()
      }
    >
      <Field label="Their name" name="name" required autocomplete="off"/>
      <Field label="Their email" name="email" type="email" required autocomplete="off"/>
      <label>
        "Their role"
        <select name="role">
          for role in Role.all key role {
            <option value={role}>{role.name}</option>
          }
        </select>
      </label>
      <p class="muted">
        "Canvassers see the whole book and record answers. "
        "A manager also approves stretches, and can demote or disable any other, including you."
      </p>
      <button class="primary">"Invite"</button>
    </form>
  </main>
}

view PersonRow(person: Person) {
  var is_renaming = false

  <li tabindex="-1">
    <div>
      "{person.name} ({person.email})"
      <small>
        {person.role.name}
        if person.is_invited { ", invited" }
      </small>
    </div>
    <button aria-label="Rename {person.email}" on.click={@is_renaming = true}>"Rename"</button>
    if @is_renaming {
      <RenameDialog person={person} on.close={@is_renaming = false}/>
    }
    if person.may_change {
      for role in Role.all.filter(it => it != person.role) key role {
        <button
          aria-label="Make {person.email} {role.name}"
          on.click={tell_who_is_uninvited(person, await Server.people.set_role(person.id, role))}
        >
          "Make {role.name}"
        </button>
      }
      verb = if person.is_disabled { "Enable" } else { "Disable" }
      <button
        aria-label="{verb} {person.email}"
        on.click={tell_who_is_uninvited(
          person,
          await Server.people.set_disabled(person.id, not person.is_disabled),
        )}
      >
        {verb}
      </button>
      if person.is_invited {
        <button
          aria-label="Delete {person.email}"
          on.click={await Server.people.withdraw(person.id)}
        >
          "Delete"
        </button>
      }
    }
  </li>
}

// This stays until it's dismissed, since it has the addresses for inviting them again.
fn tell_who_is_uninvited(sender: Person, ended: [Uninvited]) {
  if ended.is_empty() { return }
  names = locale.list(ended.map(it => "{it.name} ({it.email})"))
  toasts.show(
    "Invitations from {sender.name} have ended for {names}.",
    kind: :warning,
    duration: 0s,
  )
}

view RenameDialog(person: Person, on.close) {
  var draft = Draft<UserName>.of(person.name)

  <dialog.Dialog aria-label="Change a name" on.close={on.close()}>
    <h2>"Change a name"</h2>
    <form
      edits={edit @draft}
      key={person.id}
      on.submit={
        await Server.people.rename(person.id, form)
        on.close()
      }
    >
      <p class="muted">
        "Earlier visits, approvals and withdrawals by {person.email} will show it too."
      </p>
      <Field label="Name" value={edit @draft} required autofocus autocomplete="off"/>
      <FormButtons submit="Save" on.dismiss={on.close()}/>
    </form>
  </dialog.Dialog>
}
