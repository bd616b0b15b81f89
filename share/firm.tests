import ./overtaking { Ending, FewMinutes, Sketch, truck, trucks_of }

pub fn with_leeway(
  plain: Truck,
  joined: Allowance,
  ended: Allowance,
  still_here: Minute? = none,
) -> Truck {
  Truck { ..plain, leeway: Leeway { joined, ended, still_here } }
}

test "the passing truck has to have joined later, by more than both times may be off" {
  first = with_leeway(truck(0, :entered(500)), 15, 0)
  expect firmly_overtakes(with_leeway(truck(31, :entered(99)), 15, 0), first)
  expect not firmly_overtakes(with_leeway(truck(30, :entered(99)), 15, 0), first)
  expect firmly_overtakes(with_leeway(truck(16, :entered(99)), 0, 15), first)
  expect not firmly_overtakes(with_leeway(truck(15, :entered(99)), 0, 15), first)
}

test "it has to have got in sooner, by more than both times may be off" {
  first = with_leeway(truck(0, each(Ending.entered(500), Ending.gave_up(500))), 0, 15)
  expect firmly_overtakes(with_leeway(truck(99, :entered(469)), 0, 15), first)
  expect not firmly_overtakes(with_leeway(truck(99, :entered(470)), 0, 15), first)
  expect firmly_overtakes(with_leeway(truck(99, :entered(484)), 15, 0), first)
  expect not firmly_overtakes(with_leeway(truck(99, :entered(485)), 15, 0), first)
}

test "a waiting truck was surely in line only until its driver last said so" {
  (waiting, passer) = (truck(0, :waiting), with_leeway(truck(10, :entered(60)), 0, 0))
  expect firmly_overtakes(passer, with_leeway(waiting, 0, 15, still_here: 61))
  expect not firmly_overtakes(passer, with_leeway(waiting, 0, 0, still_here: 60))
  expect not firmly_overtakes(passer, with_leeway(waiting, 0, 0))
}

// Which of a sketch's times are pressed, and how long after joining it was last said to be there.
pub data Pressing { joined: Bool, ended: Bool, still_here: FewMinutes? }

pub fn timed_trucks_of(
  sketches: [(Sketch, Pressing)],
  allowance: Allowance,
  step: Int,
) -> List<Truck> {
  plain = trucks_of(sketches.map(it => it.0), step: step)
  List.filled_by(plain.size, i => {
    pressing = sketches[i].1
    with_leeway(
      plain[i],
      if pressing.joined { 0 } else { allowance },
      if pressing.ended { 0 } else { allowance },
      still_here: pressing.still_here.map(after => plain[i].stay.joined + after * step),
    )
  })
}

// The rule in NOTES.md, with none of the code's helpers. A truck that's never sure gets a minute
// that no truck comes before.
pub fn plainly_sure_until(truck: Truck) -> Minute {
  leeway = truck.leeway else panic("it's timed")
  match truck.stay.ending {
    :waiting => leeway.still_here else -9_999
    :entered(end) | :gave_up(end) => end - leeway.ended
  }
}

// When `passer` is reported to have firmly overtaken `passed`, if it did.
pub fn plainly_firm_at(passer: Truck, passed: Truck) -> Minute? {
  :entered(entry) = passer.stay.ending else return none
  (theirs, ours) = (try passer.leeway, try passed.leeway)
  is_firm = passer.gate_id == passed.gate_id
    and passer.stay.joined - theirs.joined > passed.stay.joined + ours.joined
    and entry + theirs.ended < plainly_sure_until(passed)
  if is_firm { entry } else { none }
}
