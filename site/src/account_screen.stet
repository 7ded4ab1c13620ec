// A user's own account.
import ../../src/account
import ./layout { Field, Shell }

// If her browser filled in her saved password, a stray touch or press could send it. Browsers do
// that even when they're told "off".
pub const never_filled_in = "new-password"

view AccountScreen() at "/account" in Shell {
  live me = await Server.account.me()
  var is_changed = false

  <title>"Your account"</title>
  <main class="flow narrow">
    <header>
      <h1>"Your account"</h1>
      if not @me.is_answerer {
        <button on.click={Server.sign_out("/")}>"Sign out"</button>
      }
    </header>
    <form
      class="card"
      on.submit={
        @is_changed = false
        await Server.account.change_password(form)
        form.reset()
        @is_changed = true
      }
    >
      <Field
        label="Current password"
        name="old_password"
        type="password"
        required
        autocomplete={if @me.is_answerer { never_filled_in } else { "current-password" }}
      />
      <Field
        label="New password"
        name="new_password"
        type="password"
        required
        autocomplete="new-password"
      />
      <button class="primary">"Change password"</button>
      <p role="status">
        if @is_changed { "Your password has been changed." }
      </p>
    </form>
    if @me.is_answerer { <SignOutForm/> }
  </main>
}

// She can't sign in again without a helper, so a stray touch mustn't be enough.
view SignOutForm() {
  <form
    class="card"
    on.submit={
      await Server.account.confirm_password(form)
      Server.sign_out("/")
    }
  >
    <Field
      label="Password, to sign out"
      name="password"
      type="password"
      required
      autocomplete={never_filled_in}
    />
    <button>"Sign out"</button>
  </form>
}
