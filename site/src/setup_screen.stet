// Where the secretary names the port, lists its gates and its kinds of load, and sets the
// allowance.
import editing { Draft }
import widgets/toasts
import ../../share/clock { PortClock }
import ../../share/firm { Allowance }
import ../../src/port { About, Listed, ListName }
import ./layout { Field }
import ./office { Office }
import ./parts { only_record }

view SetupScreen() at "/office/setup" in Office {
  live setup = await Server.port.setup()

  <title>"Gates and loads"</title>
  <div class="columns">
    <ListEditor list={:gates} title="Gates" noun="gate" items={@setup.gates}/>
    <ListEditor list={:loads} title="Kinds of load" noun="kind of load" items={@setup.loads}/>
    <PortEditor saved={@setup.port}/>
    <AllowanceEditor saved={@setup.allowance}/>
  </div>
}

view ListEditor(list: ListName, title: Str, noun: Str, items: [Listed]) {
  <section class="card stack" aria-label={title}>
    <h2>{title}</h2>
    if items.is_empty() {
      <p class="muted">"Drivers can't report until there's a {noun} here."</p>
    }
    <ul class="list">
      for item in items { <ListRow list={list} item={item}/> }
    </ul>
    <form
      on.submit={
        await Server.port.add(list, form)
        form.reset()
      }
    >
      <Field label="New {noun}" name="name" required autocomplete="off"/>
      <button>"Add {noun}"</button>
    </form>
  </section>
}

view ListRow(list: ListName, item: Listed) {
  var is_editing = false

  <li tabindex="-1">
    if @is_editing {
      <ListingForm list={list} item={item} on.close={@is_editing = false}/>
    } else {
      <p>{item.name}</p>
      if item.is_retired { <span class="badge">"Retired"</span> }
      <button class="small ghost" aria-label="Change {item.name}" on.click={@is_editing = true}>
        "Change"
      </button>
    }
  </li>
}

view ListingForm(list: ListName, item: Listed, on.close) {
  var draft = Draft.of(item)

  <form
    edits={edit @draft}
    key={item.id}
    on.submit={
      await Server.port.change(list, item.id, form)
      on.close()
    }
  >
    <Field label="Name" value={edit @draft.name} required autofocus/>
    <label><input type="checkbox" checked={edit @draft.is_retired}/> "Takes no new trips"</label>
    <footer>
      <button type="button" on.click={on.close()}>"Cancel"</button>
      <button class="primary">"Save"</button>
    </footer>
  </form>
}

view PortEditor(saved: About) {
  var draft = Draft.of(saved)

  <section class="card stack">
    <h2>"The port"</h2>
    <form
      edits={edit @draft}
      key={only_record}
      on.submit={
        await Server.port.describe(form)
        toasts.show("The port's name and clock are saved.", kind: :success)
      }
    >
      <Field label="Port's name" value={edit @draft.name} required/>
      <label>
        "Port's clock"
        <select value={edit @draft.clock}>
          for choice in PortClock.all { <option value={choice.name}>{choice.title}</option> }
        </select>
        <small>
          "Choose it before drivers report. A change moves every trip's shown times by an hour."
        </small>
      </label>
      <button>"Save the port"</button>
    </form>
  </section>
}

view AllowanceEditor(saved: Allowance) {
  var draft = Draft.of(saved)

  <section class="card stack">
    <h2>"The allowance"</h2>
    <form
      edits={edit @draft}
      key={only_record}
      on.submit={
        await Server.port.set_allowance(form)
        toasts.show("The allowance is saved.", kind: :success)
      }
    >
      <Field
        label="Minutes that a typed time may be off"
        inputmode="numeric"
        value={edit @draft}
        required
      />
      <small class="muted">
        "From 0 to 60, either way. An overtaking is firm only if it stands despite that. It applies to all days, including earlier ones."
      </small>
      <button>"Save the allowance"</button>
    </form>
  </section>
}
