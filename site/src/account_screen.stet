// A user's own account.
import editing { Draft }
import widgets/toasts
import ../../src/account
import ./layout { Field, Shell, only_record }

view AccountScreen() at "/account" in Shell {
  live me = await Server.account.me()
  var name = Draft.of(@me.name)

  <title>"Your account"</title>
  <h1>"Your account"</h1>
  <form
    class="card settings"
    edits={edit @name}
    key={only_record}
    on.submit={
      await Server.account.rename(form)
      toasts.show("Your name has been changed.", kind: :success)
    }
  >
    <Field label="Name on your bag" value={edit @name} required/>
    <small class="muted">
      "If a neighbor may have the same name, add a first name or a street."
    </small>
    <footer><button>"Change name"</button></footer>
  </form>
  <form
    class="card settings"
    on.submit={
      await Server.account.change_password(form)
      form.reset()
      toasts.show("Your password has been changed.", kind: :success)
    }
  >
    <Field
      label="Current password"
      name="old_password"
      type="password"
      required
      autocomplete="current-password"
    />
    <Field
      label="New password"
      name="new_password"
      type="password"
      required
      autocomplete="new-password"
    />
    <footer><button>"Change password"</button></footer>
  </form>
}
