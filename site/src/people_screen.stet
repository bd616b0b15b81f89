// The secretary's list of accounts. For anyone else the query is refused.
import extra/data_table { column }
import widgets/dialog
import ../../src/people { Person }
import ./layout { Field }
import ./office { Office }

view PeopleScreen() at "/office/people" in Office {
  live everyone = await Server.people.list()
  live newcomers = @everyone.filter(is_at_the_door)

  <title>"People"</title>
  if not @newcomers.is_empty() {
    <section>
      <h2>"Waiting to be let in"</h2>
      <p class="muted">"Let in only people you know. They'll see every line, without names."</p>
      <ul class="list" aria-label="Waiting to be let in">
        for person in @newcomers {
          <li tabindex="-1">
            <div>{person.name} <small>{person.email}</small></div>
            <PersonButtons person={person}/>
          </li>
        }
      </ul>
    </section>
  }
  <div class="columns">
    <section class="wide">
      <h2>"Accounts"</h2>
      <AccountTable people={@everyone.filter(person => not is_at_the_door(person))}/>
    </section>
    <section>
      <h2>"Invite someone"</h2>
      <InviteForm/>
    </section>
  </div>
}

fn is_at_the_door(person: Person) -> Bool { person.role is :newcomer and not person.is_disabled }

view InviteForm() {
  <form
    on.submit={
      await Server.people.invite(form)
      form.reset()
    }
  >
    <Field label="Their name" name="name" required autocomplete="off"/>
    <Field label="Their email" name="email" type="email" required autocomplete="off"/>
    <label>
      "Their role"
      <select name="role">
        <option value="driver">"Driver"</option>
        <option value="secretary">"Secretary"</option>
      </select>
      <small>"A secretary sees who made every trip, and can demote or disable you."</small>
    </label>
    <button>"Invite"</button>
  </form>
}

view AccountTable(people: List<Person>) {
  live columns = [
    column("name", "Name", also_shows: ["email"]),
    column("role", "Role"),
    data_table.actions_column("Changes", width: 290),
  ]
  live table = data_table.table(people, person => person.id, @columns, default_sort: "name")

  <data_table.Search table={@table}/>
  <data_table.Table table={@table} label="Accounts">
    view cell(person, field) {
      match field {
        "name" => <div>{person.name} <br/><small class="muted">{person.email}</small></div>
        "role" => <span class="badge" class.danger={person.is_disabled}>{status(person)}</span>
        else => if person.may_change {
          <div class="changes"><PersonButtons person={person}/></div>
        }
      }
    }
  </data_table.Table>
  <data_table.Footer table={@table}/>
}

fn status(person: Person) -> Text {
  if person.is_disabled { return "disabled" }
  if person.is_invited { "{person.role.name}, invited" } else { person.role.name }
}

view PersonButtons(person: Person) {
  if not person.is_disabled { <RoleButton person={person}/> }

  verb = if person.is_disabled { "Enable" } else { "Disable" }

  <button
    class="small ghost"
    aria-label="{verb} {person.email}"
    on.click={await Server.people.set_disabled(person.id, not person.is_disabled)}
  >
    {verb}
  </button>
  if person.is_invited {
    <button
      class="small ghost"
      aria-label="Delete {person.email}"
      on.click={await Server.people.withdraw(person.id)}
    >
      "Delete"
    </button>
  }
}

view RoleButton(person: Person) {
  match person.role {
    :newcomer => <button
      class="small primary"
      aria-label="Let in {person.email}"
      on.click={await Server.people.let_in(person.id)}
    >
      "Let in"
    </button>
    :driver => <button
      class="small ghost"
      aria-label="Make {person.email} a secretary"
      on.click={
        detail = "They'll see who made every trip, and can demote or disable you."
        if await dialog.confirm(
          "Make {person.name} ({person.email}) a secretary?",
          detail,
          accept: "Make secretary",
        ) {
          await Server.people.set_role(person.id, :secretary)
        }
      }
    >
      "Make secretary"
    </button>
    :secretary => <button
      class="small ghost"
      aria-label="Make {person.email} a driver"
      on.click={await Server.people.set_role(person.id, :driver)}
    >
      "Make driver"
    </button>
  }
}
