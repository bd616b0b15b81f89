// Estimates how much of a truck's wait came from being overtaken.
//
// A truck that's seventh in line when it joins should have the gate's seventh opening after that.
// If it's still outside then, it has missed its turn, and the rest of its wait is time lost. Trucks
// ahead of it keep their places in this count even if they later give up, so if every truck
// reports, the estimate errs low. That's given the line as the truck found it, which earlier
// overtakings may have made shorter. If those ahead don't report, the truck seems to be near the
// front, and the estimate can be hours too high.
import ./clock { Minute }
import ./overtaking { overtakes, Truck }

// When the truck would have got in, if that's sooner than it did. `line` has to have every truck
// that waited beside it, and may have any others.
pub fn missed_turn(truck: Truck, line: [Truck]) -> Minute? {
  // A truck that nobody overtook has lost nothing.
  claim if line.count(other => overtakes(other, truck)) == 0 { result is none }

  // What's lost is part of the wait, and never the whole of it.
  claim if result is some(turn) { truck.stay.joined < turn and truck.stay.outlasts(turn) }

  // It errs low if `line` lacks nobody: by then the gate could have taken this truck and all those
  // that it found in line, even the ones that went on to give up.
  claim if result is some(turn) { openings_by(turn, truck, line) > found_in_line(truck, line) }

  // It's no later than it has to be, even if all that joined in the same minute are put ahead.
  claim every minute: Minute {
    if truck.stay.outlasts(minute)
        and openings_by(minute, truck, line)
          > found_in_line(truck, line) + joined_with(truck, line) {
      result is some(turn) and turn <= minute
    }
  }

  ahead = line.count(other => is_ahead(other, truck))
  var openings = line.filter_map(other => opening_seen(other, truck))
  openings.sort()
  prove every minute: Minute {
    if truck.stay.outlasts(minute) {
      openings.count(it => it <= minute) == openings_by(minute, truck, line)
    }
  } by {
    openings_are_seen(minute, truck, line)
  }

  prove every minute: Minute {
    (openings.count(it => it <= minute) > ahead)
      == (ahead < openings.size and openings[ahead] <= minute)
  } by {
    place_in_order(openings, ahead, minute)
  }

  prove found_in_line(truck, line) <= ahead <= found_in_line(truck, line) + joined_with(truck, line)

  // Each opening that it saw went to a truck that was ahead of it, or to one that overtook it.
  proof openings_are_explained(truck, line)
  openings.get(ahead)
}

// How many trucks its gate let in after the truck had joined, up to and including that minute.
spec fn openings_by(minute: Minute, truck: Truck, line: [Truck]) -> Int {
  line.count(
    other => other.gate_id == truck.gate_id
      and other.stay.ending is :entered(entry)
      and truck.stay.joined < entry <= minute
  )
}

// How many had joined its line before it, and were still there, however their waits ended later.
spec fn found_in_line(truck: Truck, line: [Truck]) -> Int {
  line.count(
    other => other.gate_id == truck.gate_id
      and other.stay.joined < truck.stay.joined
      and other.stay.outlasts(truck.stay.joined)
  )
}

spec fn joined_with(truck: Truck, line: [Truck]) -> Int {
  line.count(
    other => other != truck
      and other.gate_id == truck.gate_id
      and other.stay.joined == truck.stay.joined
  )
}

// When `other` got in, if `truck` was waiting at that gate and stayed outside.
fn opening_seen(other: Truck, truck: Truck) -> Minute? {
  entry = try other.stay.entered()
  is_seen = truck.stay.joined < entry and truck.stay.outlasts(entry)
  if is_seen and other.gate_id == truck.gate_id { entry } else { none }
}

// Whether `other` was in the line when `truck` joined it. Of two that joined in the same minute,
// the one that stayed longer is taken to be behind, and if neither did, each is.
fn is_ahead(other: Truck, truck: Truck) -> Bool {
  (theirs, ours) = (other.stay, truck.stay)
  if theirs.joined > ours.joined or not theirs.outlasts(ours.joined) { return false }
  stayed_longer = ours.ended() is some(end) and theirs.outlasts(end)
  (theirs.joined < ours.joined or not stayed_longer)
    and other.gate_id == truck.gate_id
    and other != truck
}

// ## Lemmas

proof fn openings_are_seen(minute: Minute, truck: Truck, line: [Truck]) {
  require truck.stay.outlasts(minute)
  claim line.filter_map(other => opening_seen(other, truck)).count(it => it <= minute)
    == openings_by(minute, truck, line)
}

proof fn openings_are_explained(truck: Truck, line: [Truck]) {
  claim line.filter_map(other => opening_seen(other, truck)).size
    <= line.count(other => is_ahead(other, truck)) + line.count(other => overtakes(other, truck))
}

proof fn place_in_order(minutes: [Minute], place: Int, limit: Minute) {
  require place >= 0 and every j in 0..minutes.size {
    every i in 0..j { minutes[i] <= minutes[j] }
  }

  claim (minutes.count(it => it <= limit) > place)
    == (place < minutes.size and minutes[place] <= limit)
}
