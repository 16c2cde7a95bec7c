// The manager's list of accounts. For a cook the query is refused, and they get the error page.
import avatar { Avatar }
import editing { Draft }
import ../../src/people { Person }
import ../../src/roles { Role }
import ./dialogs { DialogButtons, FormDialog, latest }
import ./layout { KitchenLayout }
import ./parts { Field }

view PeopleScreen() at "/people" in KitchenLayout {
  live everyone = await Server.people.list()
  var renaming: Person? = none

  <title>"People"</title>
  <header>
    <hgroup><h1>"People"</h1><p>"Only those whom a manager invites can see the pantry."</p></hgroup>
  </header>
  if @renaming is some(opened) {
    <RenameDialog opened={opened} everyone={@everyone} on.close={@renaming = none}/>
  }
  <div class="with-aside">
    <ul class="list">
      for person in @everyone {
        <PersonRow person={person} on.open={@renaming = person}/>
      }
    </ul>
    <InviteForm/>
  </div>
}

view InviteForm() {
  <form
    class="card"
    on.submit={
      await Server.people.invite(form)
      form.reset()
    }
  >
    <h2>"Invite someone"</h2>
    <Field label="Their name" name="name" required autocomplete="off"/>
    <Field label="Their email" name="email" type="email" required autocomplete="off"/>
    <label>
      "Their role"
      <select name="role">
        for role in Role.all key role { <option value={role}>{role.name}</option> }
      </select>
    </label>
    <p class="muted">"A manager can demote or disable any other manager, including you."</p>
    <button class="primary">"Invite"</button>
  </form>
}

view PersonRow(person: Person, on.open) {
  <li tabindex="-1">
    <Avatar name={person.name}/>
    <div>
      {person.name}
      <small>
        "{person.email} · {person.role.name}"
        if person.is_invited { ", invited" }
        if person.is_disabled { ", disabled" }
      </small>
    </div>
    <button class="small" aria-label="Rename {person.email}" on.click={on.open()}>"Rename"</button>
    if person.may_change { <PersonButtons person={person}/> }
  </li>
}

view RenameDialog(opened: Person, everyone: [Person], on.close) {
  live person = latest(everyone, opened, it => it.id)
  var draft = Draft.of(@person.name)

  <FormDialog title="Rename {@person.name}" on.close={on.close()}>
    <form
      edits={edit @draft}
      key={opened.id}
      on.submit={
        await Server.people.rename(opened.id, form)
        on.close()
      }
    >
      <Field label="Name" value={edit @draft} required autocomplete="off"/>
      <p class="muted">"The log will show their earlier entries under this name too."</p>
      <DialogButtons accept="Change name" on.cancel={on.close()}/>
    </form>
  </FormDialog>
}

view PersonButtons(person: Person) {
  for role in Role.all.filter(it => it != person.role) key role {
    <button
      class="small"
      aria-label="Make {person.email} {role.name}"
      on.click={await Server.people.set_role(person.id, role)}
    >
      "Make {role.name}"
    </button>
  }

  verb = if person.is_disabled { "Enable" } else { "Disable" }

  <button
    class="small"
    aria-label="{verb} {person.email}"
    on.click={await Server.people.set_disabled(person.id, not person.is_disabled)}
  >
    {verb}
  </button>
  if person.is_invited {
    <button
      class="small"
      aria-label="Delete {person.email}"
      on.click={await Server.people.withdraw(person.id)}
    >
      "Delete"
    </button>
  }
}
