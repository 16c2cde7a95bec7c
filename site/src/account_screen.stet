// A user's own account.
import editing { Draft }
import widgets/toasts
import ../../src/account { UserName }
import ./layout { KitchenLayout }
import ./parts { Field }

view AccountScreen() at "/account" in KitchenLayout {
  live me = await Server.account.me()

  <title>"Your account"</title>
  <h1>"Your account"</h1>
  <div class="columns">
    if @me.is_manager { <NameForm name={@me.name}/> } else { <NameCard name={@me.name}/> }
    <PasswordForm/>
  </div>
}

view NameCard(name: UserName) {
  <div class="card stack">
    <hgroup><h2 class="own-name">{name}</h2><p>"Only a manager can change your name."</p></hgroup>
  </div>
}

view NameForm(name: UserName) {
  var draft = Draft.of(name)

  <form
    class="card"
    edits={edit @draft}
    key={1}
    on.submit={
      await Server.account.rename(form)
      toasts.show("Your name has been changed.", kind: :success)
    }
  >
    <Field label="Your name" value={edit @draft} required autocomplete="name"/>
    <button>"Change name"</button>
  </form>
}

view PasswordForm() {
  <form
    class="card"
    on.submit={
      await Server.account.change_password(form)
      form.reset()
      toasts.show("Your password has been changed.", kind: :success)
    }
  >
    <Field
      label="Current password"
      name="old_password"
      type="password"
      required
      autocomplete="current-password"
    />
    <Field
      label="New password"
      name="new_password"
      type="password"
      required
      autocomplete="new-password"
    />
    <button>"Change password"</button>
  </form>
}
