// Signing in, which loads the page afresh at the same address.
import icons { Icon }
import ../../src/account
import ./forms { Field }

pub view Welcome() {
  live has_accounts = Server.account.has_accounts()

  <main class="welcome">
    <div class="stack">
      <span class="logo"><Icon name={icons.repeat_2}/></span>
      <h1>"It Happened Again"</h1>
      <p class="muted">
        "Every review ends in promises. This log ranks the unfinished ones by the outages that have repeated since."
      </p>
    </div>
    <div class="stack">
      <SignInForm/>
      if @has_accounts == false {
        <p class="alert warning">
          "This server has no accounts yet. Start it with ADMIN_EMAIL and ADMIN_PASSWORD to add the first."
        </p>
      } else {
        <p class="muted">"New here? Ask a review lead to invite you."</p>
      }
    </div>
  </main>
}

view SignInForm() {
  <form class="card" on.submit={await Server.account.sign_in(form)}>
    <Field label="Email" name="email" type="email" required autocomplete="username"/>
    <Field
      label="Password"
      name="password"
      type="password"
      required
      autocomplete="current-password"
    />
    <button class="primary">"Sign in"</button>
    // This loads a new page, so that SignInAgain doesn't stay over it.
    <a href="/forgot-password" rel="external">"Forgot your password?"</a>
  </form>
}

// For a session that ends while a screen is open. The same member signs in with no reload.
pub view SignInAgain() {
  // Escape does nothing, since there's no screen to go back to.
  <dialog aria-label="Sign in again" class="sign-in-again" on.cancel={}>
    <SignInForm/>

    // This follows the form so that it doesn't get the focus, where a typed space would press it.
    <div class="row">
      <p>"Your session has ended."</p>
      <button class="end" on.click={Nav.reload()}>"Continue as a visitor"</button>
    </div>
  </dialog>
}
