// The form in which a parent registers a child.
import editing { Draft }
import router
import ../../share/wind { Knots }
import ../../src/children
import ./layout { Field, Shell }
import ./wind_field { WindField }

view RegisterScreen() at "/register" in Shell {
  // The limit has no default, since it has to be the parent's own choice.
  var limit = Draft<Knots>.blank()

  <title>"Register a child"</title>
  <main class="flow narrow">
    <hgroup>
      <h1>"Register a child"</h1>
      <p>
        "In more wind than you allow, your child stays ashore however well they sail. You can change your limit at any time, and staff can't."
      </p>
    </hgroup>
    <form
      class="card"
      edits={edit @limit}
      key={1}
      on.submit={
        _ = await Server.children.register(form)
        router.push("/family")
      }
    >
      <Field label="Child's full name" name="name" required autocomplete="off"/>
      <WindField label="Strongest wind you allow" knots={edit @limit}/>
      <footer>
        <button type="button" on.click={router.push("/family")}>"Cancel"</button>
        <button class="primary">"Register"</button>
      </footer>
    </form>
  </main>
}
