// The port's gates, which the secretary lists.
import server/backend { Staff, Tx, User }
import ./access
import ./state { Label, Listing, State }

export query gates(user: User, db: State) -> List<Text> {
  _ = access.member(user)
  db.gates.all().values().map(gate => gate.name)
}

export mutation add_gate(_: Staff, edit db: State, edit tx: Tx, name: Label) {
  db.gates.insert(tx.new_id(), Listing { name })
}
