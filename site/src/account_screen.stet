// A user's own account.
import router
import ../../src/account
import ./layout { Field, Narrow }

view AccountScreen() at "/account" in Narrow {
  live me = await Server.account.me()
  var is_changed = false

  <title>"Your account"</title>
  <header>
    <hgroup><h1>"Your account"</h1><p>"{@me.name}, {@me.role.name}"</p></hgroup>
    if @me.allowed.has(:manage_people) { <a class="button" href="/people">"People"</a> }
    <button on.click={Server.sign_out("/")}>"Sign out"</button>
  </header>
  <form
    class="card"
    on.submit={
      @is_changed = false
      await Server.account.change_password(form)
      form.reset()
      @is_changed = true
    }
  >
    <Field
      label="Current password"
      name="old_password"
      type="password"
      required
      autocomplete="current-password"
    />
    <Field
      label="New password"
      name="new_password"
      type="password"
      required
      autocomplete="new-password"
    />
    <button class="primary">"Change password"</button>
    <p role="status">
      if @is_changed { "Your password has been changed." }
    </p>
  </form>
}

// A visitor's query is refused, so they get the sign-in form, and come back here once they're in.
view SignedIn() at "/sign-in" in Narrow {
  live me = await Server.account.me()

  task go_on {
    router.replace(if @me.allowed.has(:read_draft) { "/plan" } else { "/" })
  }

  <p>"Welcome, {@me.name}."</p>
}
