// The frame around the secretary's screens.
import router
import ./layout { Shell }

table Desk | label: Str {
  people   | "People"
  setup    | "Gates and loads"
}

pub view Office(children: view()) in Shell {
  <header>
    <hgroup><h1>"Office"</h1><p>"Only a secretary sees these screens."</p></hgroup>
    <nav class="pills" aria-label="Office">
      for desk in Desk.all {
        <a href="/office/{desk.name}" aria-current={if router.segments().has(desk.name) { "page" }}>
          {desk.label}
        </a>
      }
    </nav>
  </header>
  children()
}
