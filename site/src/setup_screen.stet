// Where the secretary lists the gates.
import ../../src/port
import ./layout { Field, Shell }

view SetupScreen() at "/" in Shell {
  live gates = await Server.port.gates()

  <h1>"Gates"</h1>
  <ul class="list">
    for i, name in @gates key i { <li>{name}</li> }
  </ul>
  <form
    on.submit={
      await Server.port.add_gate(form)
      form.reset()
    }
  >
    <Field label="New gate" name="name" required/>
    <button class="primary">"Add gate"</button>
  </form>
}
