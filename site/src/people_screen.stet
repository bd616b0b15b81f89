// The secretary's list of accounts. For anyone else the query is refused.
import widgets/dialog
import ../../src/people { Person }
import ./layout { Field }
import ./office { Office }

view PeopleScreen() at "/office/people" in Office {
  live everyone = await Server.people.list()
  live newcomers = @everyone.filter(is_at_the_door)

  <title>"People"</title>
  if not @newcomers.is_empty() {
    <section>
      <h2>"Waiting to be let in"</h2>
      <p class="muted">"Let in only people you know. They'll see every line, without names."</p>
      <ul class="list" aria-label="Waiting to be let in">
        for person in @newcomers { <PersonRow person={person}/> }
      </ul>
    </section>
  }
  <div class="columns">
    <section class="wide">
      <h2>"Accounts"</h2>
      <ul class="list" aria-label="Accounts">
        for person in @everyone if not is_at_the_door(person) { <PersonRow person={person}/> }
      </ul>
    </section>
    <section>
      <h2>"Invite someone"</h2>
      <InviteForm/>
    </section>
  </div>
}

fn is_at_the_door(person: Person) -> Bool { person.role is :newcomer and not person.is_disabled }

view InviteForm() {
  <form
    on.submit={
      await Server.people.invite(form)
      form.reset()
    }
  >
    <Field label="Their name" name="name" required autocomplete="off"/>
    <Field label="Their email" name="email" type="email" required autocomplete="off"/>
    <label>
      "Their role"
      <select name="role">
        <option value="driver">"Driver"</option>
        <option value="secretary">"Secretary"</option>
      </select>
      <small>"A secretary sees who made every trip, and can demote or disable you."</small>
    </label>
    <button>"Invite"</button>
  </form>
}

view PersonRow(person: Person) {
  <li tabindex="-1">
    <div>{person.name} <small>{person.email}</small></div>
    if person.role is :secretary { <span class="badge primary">"Secretary"</span> }
    if person.is_invited { <span class="badge">"Invited"</span> }
    if person.is_disabled { <span class="badge danger">"Disabled"</span> }
    if person.may_change { <PersonButtons person={person}/> }
  </li>
}

view PersonButtons(person: Person) {
  if not person.is_disabled { <RoleButton person={person}/> }

  verb = if person.is_disabled { "Enable" } else { "Disable" }

  <button
    class="small ghost"
    aria-label="{verb} {person.email}"
    on.click={await Server.people.set_disabled(person.id, not person.is_disabled)}
  >
    {verb}
  </button>
  if person.is_invited {
    <button
      class="small ghost"
      aria-label="Delete {person.email}"
      on.click={await Server.people.withdraw(person.id)}
    >
      "Delete"
    </button>
  }
}

view RoleButton(person: Person) {
  match person.role {
    :newcomer => <button
      class="small primary"
      aria-label="Let in {person.email}"
      on.click={await Server.people.let_in(person.id)}
    >
      "Let in"
    </button>
    :driver => <button
      class="small ghost"
      aria-label="Make {person.email} a secretary"
      on.click={
        detail = "They'll see who made every trip, and can demote or disable you."
        if await dialog.confirm(
          "Make {person.name} a secretary?",
          detail,
          accept: "Make secretary",
        ) {
          await Server.people.set_role(person.id, :secretary)
        }
      }
    >
      "Make secretary"
    </button>
    :secretary => <button
      class="small ghost"
      aria-label="Make {person.email} a driver"
      on.click={await Server.people.set_role(person.id, :driver)}
    >
      "Make driver"
    </button>
  }
}
