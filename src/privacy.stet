// Proves that nothing a driver is told depends on who made someone else's trip. Nothing calls this.
// Give each new export that isn't only for the secretary a proof here.
part of state

import calls { Edit, Seen }
import time
import server/backend { Now, Tx }
import ../share/firm { Basis }
import ./account
import ./evidence { Evidence }
import ./lines
import ./my_trips
import ./port
import ./report { Report }
import ./reporting

// Gives a trip to another driver.
pub data Swap { trip_id: Text, driver_id: Text }

// The same data, but for who made one trip. A trip of the viewer's isn't taken away, and they
// aren't given one, since they're meant to see which are theirs.
fn swapped(db: State, viewer_id: Str, swap: Swap) -> State {
  claim identical(result, State { ..db, drivers: result.drivers })
  claim every id: Text {
    (result.drivers.row(id) == viewer_id) == (db.drivers.row(id) == viewer_id)
  }

  claim identical(
    result.trips.entries().filter(((id, _)) => result.drivers.row(id) == viewer_id),
    db.trips.entries().filter(((id, _)) => db.drivers.row(id) == viewer_id),
  )

  var other = copy db
  if db.drivers.get(swap.trip_id) is some(maker)
      and maker != viewer_id
      and swap.driver_id != viewer_id {
    other.drivers.put(swap.trip_id, swap.driver_id)
  }

  other
}

// A refusal could give a driver away too.
type Outcome<T, E> = replied(T) | refused(E)

fn outcome<T, E>(call: fn() -> T fails E) -> Outcome<T, E> {
  :replied(call() catch failure { return :refused(failure) })
}

// ## Queries

fn reads_alike<T, E>(
  db: State,
  user: User,
  swap: Swap,
  ask: fn(State) -> T fails E,
) -> ProofOnly<Bool> {
  other = swapped(db, user.id, swap)
  (first, second) = (outcome(() => ask(db)), outcome(() => ask(other)))
  proof_only(identical(first, second))
}

pub fn evidence_names_nobody(
  db: State,
  user: User,
  swap: Swap,
  at: Now,
  gate_id: Text?,
  from: time.Date?,
  to: time.Date?,
  basis: Basis,
) -> ProofOnly<Bool> fails nothing {
  claim result

  // The secretary is meant to be told how many drivers there were. Anyone else's whole reply is
  // compared.
  reads_alike(db, user, swap, it => {
    found = evidence.report(user, it, at, gate_id, from, to, basis)
    if user.role >= Role.secretary.rank() { Evidence { ..found, drivers: none } } else { found }
  })
}

pub fn drawing_names_nobody(
  db: State,
  user: User,
  swap: Swap,
  at: Now,
  gate_id: Text?,
  day: time.Date?,
) -> ProofOnly<Bool> fails nothing {
  claim result

  reads_alike(db, user, swap, it => lines.on_day(user, it, at, gate_id, day))
}

pub fn present_names_nobody(db: State, user: User, swap: Swap, at: Now) -> ProofOnly<Bool>
    fails nothing {
  claim result

  reads_alike(db, user, swap, it => my_trips.present(user, it, at))
}

pub fn history_names_nobody(db: State, user: User, swap: Swap, page: Int) -> ProofOnly<Bool>
    fails nothing {
  claim result

  reads_alike(db, user, swap, it => my_trips.history(user, it, page))
}

pub fn form_names_nobody(db: State, user: User, swap: Swap, id: Text) -> ProofOnly<Bool>
    fails nothing {
  claim result

  reads_alike(db, user, swap, it => reporting.to_correct(user, it, id))
}

pub fn setup_names_nobody(db: State, user: User, swap: Swap, at: Now) -> ProofOnly<Bool>
    fails nothing {
  claim result

  reads_alike(
    db,
    user,
    swap,
    it => (
      account.me(user, it),
      port.setup(user, it),
      port.today(user, it, at),
      port.time_now(user, at),
    ),
  )
}

// ## Mutations

// The reply is the same, and what's saved again differs only in who made other people's trips.
fn writes_alike<T, E>(
  db: State,
  tx: Tx,
  swap: Swap,
  change: fn(edit State, edit Tx) -> T fails E,
) -> ProofOnly<Bool> {
  var first_db = copy db, first_tx = copy tx
  var second_db = swapped(db, tx.user_id, swap), second_tx = copy tx

  // allow(lost-edit): the two dry runs are only compared.
  first = outcome(() => change(edit first_db, edit first_tx))

  // allow(lost-edit): as above.
  second = outcome(() => change(edit second_db, edit second_tx))
  proof_only(identical(first, second) and look_alike(first_db, second_db, tx.user_id))
}

spec fn look_alike(first: State, second: State, viewer_id: Str) -> Bool {
  identical(first, State { ..second, drivers: first.drivers }) and every id: Text {
    (first.drivers.row(id) == viewer_id) == (second.drivers.row(id) == viewer_id)
  }
}

pub fn joining_names_nobody(
  db: State,
  tx: Tx,
  swap: Swap,
  gate_id: Text,
  load_id: Text,
) -> ProofOnly<Bool> fails nothing {
  claim result

  writes_alike(
    db,
    tx,
    swap,
    (edit it, edit own_tx) => reporting.join(edit it, edit own_tx, gate_id, load_id),
  )
}

pub fn staying_names_nobody(db: State, tx: Tx, swap: Swap, id: Text) -> ProofOnly<Bool>
    fails nothing {
  claim result

  writes_alike(
    db,
    tx,
    swap,
    (edit it, edit own_tx) => reporting.still_here(edit it, edit own_tx, id),
  )
}

pub fn finishing_names_nobody(
  db: State,
  tx: Tx,
  swap: Swap,
  seen: Seen<Truck>,
  got_in: Bool,
  confirmed: Int?,
) -> ProofOnly<Bool> fails nothing {
  claim result

  writes_alike(
    db,
    tx,
    swap,
    (edit it, edit own_tx) => reporting.finish(edit it, edit own_tx, seen, got_in, confirmed),
  )
}

pub fn joining_at_names_nobody(
  db: State,
  tx: Tx,
  swap: Swap,
  gate_id: Text,
  load_id: Text,
  joined: Minute,
) -> ProofOnly<Bool> fails nothing {
  claim result

  writes_alike(
    db,
    tx,
    swap,
    (edit it, edit own_tx) => reporting.join_at(edit it, edit own_tx, gate_id, load_id, joined),
  )
}

pub fn finishing_at_names_nobody(
  db: State,
  tx: Tx,
  swap: Swap,
  id: Text,
  got_in: Bool,
  end: Minute,
  confirmed: Int?,
) -> ProofOnly<Bool> fails nothing {
  claim result

  writes_alike(
    db,
    tx,
    swap,
    (edit it, edit own_tx) => reporting.finish_at(edit it, edit own_tx, id, got_in, end, confirmed),
  )
}

pub fn adding_names_nobody(
  db: State,
  tx: Tx,
  swap: Swap,
  typed: Report,
  confirmed: Int?,
) -> ProofOnly<Bool> fails nothing {
  claim result

  writes_alike(
    db,
    tx,
    swap,
    (edit it, edit own_tx) => reporting.add(edit it, edit own_tx, typed, confirmed),
  )
}

pub fn correcting_names_nobody(
  db: State,
  tx: Tx,
  swap: Swap,
  id: Text,
  typed: Edit<Report>,
  confirmed: Int?,
) -> ProofOnly<Bool> fails nothing {
  claim result

  writes_alike(
    db,
    tx,
    swap,
    (edit it, edit own_tx) => reporting.correct(edit it, edit own_tx, id, typed, confirmed),
  )
}

pub fn deleting_names_nobody(db: State, tx: Tx, swap: Swap, seen: Seen<Truck>) -> ProofOnly<Bool>
    fails nothing {
  claim result

  writes_alike(db, tx, swap, (edit it, edit own_tx) => reporting.delete(edit it, edit own_tx, seen))
}
