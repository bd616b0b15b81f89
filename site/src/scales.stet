// Where each truck's line meets the two time scales. Places count downward, one for each minute.
//
// Trucks that joined long before the day are stacked above the left scale, and those still waiting
// at its end are stacked below the right one. Each stack is in the order that they joined, so it
// neither hides a crossing nor adds one.
import ../../share/clock { Minute, Period }
import ../../share/overtaking { have_happened, Truck }

// The hours are marked from `start` to `end`. `early` and `late` say when the trucks in each stack
// joined.
pub type Scales {
  pub readonly period: Period,
  pub readonly start: Minute,
  pub readonly end: Minute,
  pub readonly early: List<Minute>,
  pub readonly late: List<Minute>,
}

const hours_before_the_day = 16

// The room between a stack and its scale, and between the trucks in it.
const gap = 40
const step = 12

pub fn Scales.new(trucks: [Truck], period: Period, now: Minute) -> Scales {
  joins = trucks.map(truck => truck.stay.joined)
  start = max(
    (joins.min() else period.first).floor_div(60) * 60,
    period.first - hours_before_the_day * 60,
  )
  Scales {
    period,
    start,
    end: min(period.last, now),
    early: joins.filter(joined => joined < start),
    late: trucks.filter(truck => truck.stay.outlasts(period.last)).map(truck => truck.stay.joined),
  }
}

pub fn Scales.left(self, truck: Truck) -> Int {
  joined = truck.stay.joined
  if joined >= @start {
    joined
  } else {
    @start - gap - step * @early.count(other => other > joined)
  }
}

pub fn Scales.right(self, truck: Truck) -> Int {
  if truck.stay.ended() is some(end) and end <= @period.last { return end }
  @end + gap + step * @late.count(other => other < truck.stay.joined)
}

pub fn Scales.top(self) -> Int {
  if @early.is_empty() { @start } else { @start - gap - step * @early.size }
}

pub fn Scales.bottom(self) -> Int {
  if @late.is_empty() { @end + 1 } else { @end + gap + step * @late.size }
}

fn Scales.crosses(self, passer: Truck, passed: Truck) -> Bool {
  @left(passer) > @left(passed) and @right(passer) < @right(passed)
}

// Among the trucks of one gate's day, a line climbs across another just when its truck overtook
// that one on that day. That leaves out the dotted line of a truck that gave up, which passes
// nobody.
pub proof fn crossings_are_overtakings(
  trucks: [Truck],
  day: Period,
  now: Minute,
  i: Size,
  j: Size,
) {
  require i < trucks.size and j < trucks.size and trucks[i].gate_id == trucks[j].gate_id
  require every truck in trucks {
    truck.stay.touches(day) and (truck.stay.ended() else now) <= now
  }

  require not (trucks[i].stay.ending is :gave_up(minute) and day.has(minute))
  claim Scales(trucks, day, now).crosses(trucks[i], trucks[j])
    == trucks[i].overtakes_within(trucks[j], day)
}

// `across` goes from 0 at the left scale to 1 at the right.
pub data Point { across: F64, place: F64 }

// Where `passer`'s line climbs across `passed`'s, if it does.
pub fn Scales.crossing(self, passer: Truck, passed: Truck) -> Point? {
  if not @crosses(passer, passed) { return none }
  (behind, ahead) = (@left(passer) - @left(passed), @right(passed) - @right(passer))
  across = F64(behind) / F64(behind + ahead)
  Point { across, place: F64(@left(passer)) + across * F64(@right(passer) - @left(passer)) }
}

pub data Dot { passer_id: Text, passed_id: Text, at: Point, is_firm: Bool }

// `is_firm` is given the indexes of a passing truck and of the one that it passed.
pub fn dots(
  trucks: [Truck],
  day: Period,
  now: Minute,
  is_firm: fn(Size, Size) -> Bool,
) -> List<Dot> {
  // Each of the day's overtakings has one dot, and nothing else has any. So a truck that gave up
  // has one where it was passed, and none where its own line climbs across another.
  claim if have_happened(trucks, now) {
    result.map(dot => (dot.passer_id, dot.passed_id))
      == trucks.flat_map(passer => passes_of(passer, trucks, day))
  }

  scales = Scales(trucks, day, now)
  var found = List<Dot>()
  for i, passer in trucks {
    invariant if have_happened(trucks, now) {
      found.map(dot => (dot.passer_id, dot.passed_id))
        == trucks[..i].flat_map(it => passes_of(it, trucks, day))
    }

    spec earlier = found.map(dot => (dot.passer_id, dot.passed_id))
    for j, passed in trucks {
      invariant if have_happened(trucks, now) {
        found.map(dot => (dot.passer_id, dot.passed_id))
          == earlier + passes_of(passer, trucks[..j], day)
      }

      if not passer.overtakes_within(passed, day) { continue }
      at = scales.crossing(passer, passed) else continue
      found.push(Dot { passer_id: passer.id, passed_id: passed.id, at, is_firm: is_firm(i, j) })
    }
  }

  found
}

spec fn passes_of(passer: Truck, trucks: [Truck], day: Period) -> List<(Text, Text)> {
  trucks
    .filter(passed => passer.overtakes_within(passed, day))
    .map(passed => (passer.id, passed.id))
}

// The marked hours are every `hours` apart, counting from midnight.
pub fn Scales.marks(self, hours: Int) -> List<Minute> {
  var marks = List<Minute>()
  for minute in @start..=@end + 1 by 60 {
    if (minute - @period.first) % (hours * 60) == 0 { marks.push(minute) }
  }

  marks
}
