// The list of causes.
import ../../src/account
import ../../src/causes
import ./layout { Field, Layout }

view CausesScreen() at "/" in Layout {
  live listed = await Server.causes.list()
  live is_staff = await Server.account.is_staff()

  <header>
    <h1>"Causes"</h1>
    <button on.click={Server.sign_out("/")}>"Sign out"</button>
  </header>
  <ul class="list">
    for cause in @listed { <li>{cause.wording.name}</li> }
  </ul>
  if @is_staff {
    <form
      on.submit={
        _ = await Server.causes.add(form)
        form.reset()
      }
    >
      <Field label="Name" name="name" required/>
      <button class="primary">"Add"</button>
    </form>
  }
}
