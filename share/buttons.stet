// The buttons that give a trip its times.
import ./clock { Minute }
import ./overtaking { Truck }

pub type Button = join(gate_id: Text, load_id: Text) | finish(trip_id: Text, got_in: Bool)

// Whether the truck shows that a press at that minute reached the server. The page tries for half
// a minute, so it may have done so in the next one.
pub fn Button.is_saved_in(self, truck: Truck, pressed: Minute) -> Bool {
  saved = match (self, truck.stay.ending) {
    (:join(gate_id, load_id), :waiting) if truck.gate_id == gate_id and truck.load_id == load_id =>
      truck.stay.joined
    (:finish(id, true), :entered(end)) | (:finish(id, false), :gave_up(end)) if truck.id == id =>
      end
    else => return false
  }

  saved - 1 <= pressed <= saved
}
