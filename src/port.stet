// The port's gates, which the secretary lists.
import server/backend { Staff, Tx, User }
import ./state { Label, Listing, State }

export query gates(_: User, db: State) -> List<Text> {
  db.gates.all().values().map(gate => gate.name)
}

export mutation add_gate(_: Staff, edit db: State, edit tx: Tx, name: Label) {
  db.gates.insert(tx.new_id(), Listing { name })
}
