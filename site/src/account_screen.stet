// Signing in, and a user's own account.
import editing { Draft }
import router
import widgets/toasts
import ../../src/account { UserName }
import ./layout { Field, Shell }
import ./sign_in { SignInForm }

// Signing in loads this screen afresh, and it then moves on. The collective begins with its offers.
view SignInScreen() at "/sign-in" in Shell {
  live me = await Server.account.me()

  task move_on {
    run while @me is not none

    router.replace(if @me?.role is some(:buyer) { "/" } else { "/offers" })
  }

  <title>"Welcome"</title>
  if @me is none { <SignInForm/> }
}

view AccountScreen() at "/account" in Shell {
  live name = await Server.account.my_name()

  <title>"Your account"</title>
  <header>
    <h1>"Your account"</h1>
    // This waits for unfinished saves itself, and holds even if the tab is closed meanwhile.
    <button on.click={Server.sign_out("/")}>"Sign out"</button>
  </header>
  <div class="columns top">
    <NameForm name={@name}/>
    <PasswordForm/>
  </div>
}

view NameForm(name: UserName) {
  var draft = Draft.of(name)

  <form
    class="card"
    edits={edit @draft}
    key={1}
    on.submit={
      await Server.account.rename(form)
      toasts.show("Your name has been saved.", kind: :success)
    }
  >
    <Field label="Your name" value={edit @draft} required autocomplete="name"/>
    <footer><button>"Save name"</button></footer>
  </form>
}

view PasswordForm() {
  <form
    class="card"
    on.submit={
      await Server.account.change_password(form)
      form.reset()
      toasts.show("Your password has been changed.", kind: :success)
    }
  >
    <Field
      label="Current password"
      name="old_password"
      type="password"
      required
      autocomplete="current-password"
    />
    <Field
      label="New password"
      name="new_password"
      type="password"
      required
      autocomplete="new-password"
    />
    <footer><button>"Change password"</button></footer>
  </form>
}
