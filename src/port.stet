// What the secretary sets up: the port's name and clock, its gates, its kinds of load and the
// allowance.
import calls { Edit }
import time
import server/backend { Now, Staff, Tx, User }
import ../share/clock { minute_of, PortClock }
import ../share/firm { Allowance }
import ./state { Label, Listing, Listings, Port, State }

pub type ListName = gates | loads

pub data Listed { key id: Text, name: Label, is_retired: Bool }
pub data About { name: Label, clock: PortClock }

// Each list is in the order that it was made, and includes what's retired.
pub data Setup { port: About, gates: List<Listed>, loads: List<Listed>, allowance: Allowance }

export query setup(user: User, db: State) -> Setup {
  claim succeeds == state.is_let_in(user)

  _ = state.member(user)
  Setup {
    port: about(db.port),
    gates: all_listed(db.gates),
    loads: all_listed(db.loads),
    allowance: db.port.allowance,
  }
}

// The port's date, which a phone may have wrong.
export query today(user: User, db: State, now: Now) -> time.Date {
  claim succeeds == state.is_let_in(user)

  _ = state.member(user)
  db.port.clock.day_of(minute_of(now))
}

// The time itself, which the page needs for a press that doesn't get through.
export query time_now(user: User, now: Now) -> Moment {
  claim succeeds == state.is_let_in(user)

  _ = state.member(user)
  now
}

fn about(saved: Port) -> About { About { name: saved.name, clock: saved.clock } }

fn listed(id: Str, saved: Listing) -> Listed {
  Listed { id, name: saved.name, is_retired: saved.is_retired }
}

fn all_listed(listings: Listings) -> List<Listed> {
  listings.all().map(row => listed(row.key(), row.value()))
}

export mutation describe(_: Staff, edit db: State, typed: Edit<About>) -> About {
  About { name, clock } = typed.over(about(db.port))
  db.port = Port { ..db.port, name, clock }
  about(db.port)
}

export mutation set_allowance(_: Staff, edit db: State, typed: Edit<Allowance>) -> Allowance {
  db.port.allowance = typed.over(db.port.allowance)
  db.port.allowance
}

export mutation add(_: Staff, edit db: State, edit tx: Tx, list: ListName, name: Label) {
  edit listings = if list is :gates { db.gates } else { db.loads }
  id = tx.new_id()
  check_name_is_free(listings, id, name)
  listings.insert(id, Listing { name })
}

// Renames a gate or a kind of load, retires it, or brings it back.
export mutation change(
  _: Staff,
  edit db: State,
  list: ListName,
  id: Text,
  typed: Edit<Listed>,
) -> Listed {
  edit listings = if list is :gates { db.gates } else { db.loads }
  saved = listings.get(id) else fail calls.not_found()
  Listed { name, is_retired, .. } = typed.over(listed(id, saved))
  check_name_is_free(listings, id, name)
  listings.put(id, Listing { name, is_retired })
  Listed { id, name, is_retired }
}

fn check_name_is_free(listings: Listings, id: Str, name: Str) {
  // One of a pair that an earlier release accepted can still be retired, or brought back.
  if listings.get(id)?.name == name { return }
  for (other_id, other) in listings.all_with_key(it => it.name, state.name_key(name)).to_list() {
    if other_id != id { fail calls.invalid("“{other.name}” is already on the list.") }
  }
}
