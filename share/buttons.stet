// The buttons that give a trip its times.
import ./clock { Minute }
import ./overtaking { Truck }

pub type Button = join(gate_id: Text, load_id: Text) | finish(trip_id: Text, got_in: Bool)

// How long the page tries to send a press, which is as long as it usually tries. Without a limit,
// it would wait out a dead line in silence.
pub const time_to_try = 30s

// So a press may reach the server this many minutes after the one in which it was made.
const minutes_of_slack = time_to_try.ms().ceil_div(60_000)

// Whether the truck shows that a press at that minute reached the server.
pub fn Button.is_saved_in(self, truck: Truck, pressed: Minute) -> Bool {
  saved = match (self, truck.stay.ending) {
    (:join(gate_id, load_id), :waiting) if truck.gate_id == gate_id and truck.load_id == load_id =>
      truck.stay.joined
    (:finish(id, true), :entered(end)) | (:finish(id, false), :gave_up(end)) if truck.id == id =>
      end
    else => return false
  }

  saved - minutes_of_slack <= pressed <= saved
}
