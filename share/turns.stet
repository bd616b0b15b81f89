// Estimates how much of a truck's wait came from being overtaken.
//
// A truck that's seventh in line when it joins should have the gate's seventh opening after that.
// If it's still outside then, it has missed its turn, and the rest of its wait is time lost. Trucks
// ahead of it keep their places in this count even if they later give up, so the estimate errs low.
import ./clock { Minute }
import ./overtaking { overtakes, Truck }

// When the truck would have got in, if that's sooner than it did. `line` has to have every truck
// that waited beside it, and may have any others.
pub fn missed_turn(truck: Truck, line: [Truck]) -> Minute? {
  // A truck that nobody overtook has lost nothing.
  claim if line.count(other => overtakes(other, truck)) == 0 { result is none }

  // What's lost is part of the wait, and never the whole of it.
  claim if result is some(turn) { truck.stay.joined < turn and truck.stay.outlasts(turn) }

  ahead = line.count(other => is_ahead(other, truck))
  var openings = line.filter_map(other => opening_seen(other, truck))
  openings.sort()
  openings.get(ahead)
}

// When `other` got in, if `truck` was waiting at that gate and stayed outside.
fn opening_seen(other: Truck, truck: Truck) -> Minute? {
  entry = try other.stay.entered()
  is_seen = truck.stay.joined < entry and truck.stay.outlasts(entry)
  if is_seen and other.gate_id == truck.gate_id { entry } else { none }
}

// Whether `other` was in the line when `truck` joined it. Of two that joined in the same minute,
// the one that stayed longer is taken to be behind, and if neither did, each is.
fn is_ahead(other: Truck, truck: Truck) -> Bool {
  (theirs, ours) = (other.stay, truck.stay)
  if theirs.joined > ours.joined or not theirs.outlasts(ours.joined) { return false }
  stayed_longer = ours.ended() is some(end) and theirs.outlasts(end)
  (theirs.joined < ours.joined or not stayed_longer)
    and other.gate_id == truck.gate_id
    and other != truck
}
