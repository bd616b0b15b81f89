// The frame around the secretary's screens.
import router
import ../../src/people
import ./layout { Shell }

table Desk | label: Str {
  trips    | "Trips"
  people   | "People"
  setup    | "Gates and loads"
}

pub view Office(children: view()) in Shell {
  // This is refused to a driver, who then gets the error page in place of any of these screens.
  live newcomers = await Server.people.count_newcomers()

  <header>
    <hgroup><h1>"Office"</h1><p>"Only a secretary sees these screens."</p></hgroup>
    <nav class="pills" aria-label="Office">
      for desk in Desk.all {
        <a href="/office/{desk.name}" aria-current={if router.segments().has(desk.name) { "page" }}>
          {desk.label}
          if desk is :people and @newcomers > 0 { " ({@newcomers} waiting)" }
        </a>
      }
    </nav>
  </header>
  children()
}
