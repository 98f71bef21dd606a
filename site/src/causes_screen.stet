// The list of causes.
import ../../src/account
import ../../src/causes
import ./forms { Field }
import ./layout { Shell }

view CausesScreen() at "/causes" in Shell {
  live listed = await Server.causes.list()
  live me = await Server.account.me()

  <header>
    <h1>"Causes"</h1>
  </header>
  <ul class="list">
    for cause in @listed { <li>{cause.name}</li> }
  </ul>
  if @me.is_lead {
    <form
      on.submit={
        _ = await Server.causes.add(form)
        form.reset()
      }
    >
      <Field label="Name" name="name" required/>
      <button class="primary">"Add"</button>
    </form>
  }
}
