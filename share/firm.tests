import ./overtaking { Ending, truck }

pub fn with_leeway(
  plain: Truck,
  joined: Allowance,
  ended: Allowance,
  still_here: Minute? = none,
) -> Truck {
  Truck { ..plain, leeway: Leeway { joined, ended, still_here } }
}

test "the passing truck has to have joined later, by more than both times may be off" {
  first = with_leeway(truck(0, :entered(500)), 15, 0)
  expect firmly_overtakes(with_leeway(truck(31, :entered(99)), 15, 0), first)
  expect not firmly_overtakes(with_leeway(truck(30, :entered(99)), 15, 0), first)
  expect firmly_overtakes(with_leeway(truck(16, :entered(99)), 0, 15), first)
  expect not firmly_overtakes(with_leeway(truck(15, :entered(99)), 0, 15), first)
}

test "it has to have got in sooner, by more than both times may be off" {
  first = with_leeway(truck(0, each(Ending.entered(500), Ending.gave_up(500))), 0, 15)
  expect firmly_overtakes(with_leeway(truck(99, :entered(469)), 0, 15), first)
  expect not firmly_overtakes(with_leeway(truck(99, :entered(470)), 0, 15), first)
  expect firmly_overtakes(with_leeway(truck(99, :entered(484)), 15, 0), first)
  expect not firmly_overtakes(with_leeway(truck(99, :entered(485)), 15, 0), first)
}

test "a waiting truck was surely in line only until its driver last said so" {
  (waiting, passer) = (truck(0, :waiting), with_leeway(truck(10, :entered(60)), 0, 0))
  expect firmly_overtakes(passer, with_leeway(waiting, 0, 15, still_here: 61))
  expect not firmly_overtakes(passer, with_leeway(waiting, 0, 0, still_here: 60))
  expect not firmly_overtakes(passer, with_leeway(waiting, 0, 0))
}
