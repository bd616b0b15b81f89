import ../../share/overtaking { FewMinutes, Sketch, truck, trucks_of }

// Each of a sketch's minutes is six hours here, so that both stacks are used.
test "two lines cross just when one truck overtook the other that day" (
  sketches: List<Sketch>,
  first: FewMinutes,
) {
  day = Period { first: first * 360, last: first * 360 + 1_439 }
  trucks =
    trucks_of(sketches, step: 360).filter(it => it.gate_id == "east" and it.stay.touches(day))
  scales = Scales(trucks, day, 99_999)
  for passer in trucks {
    expect scales.top() <= scales.left(passer) and scales.right(passer) <= scales.bottom()
    if passer.stay.ending is :gave_up(at) and day.has(at) { continue }
    for passed in trucks {
      expect (scales.crossing(passer, passed) is not none) == passer.overtakes_within(passed, day)
    }
  }
}

test "a truck that gave up has a dot where it was passed, and none where its line climbs" {
  day = Period { first: 0, last: 1_439 }
  trucks = [truck(0, :entered(400)), truck(100, :gave_up(300)), truck(150, :entered(200))]
  expect Scales(trucks, day, 500).crossing(trucks[1], trucks[0]) is not none
  expect dots(trucks, day, 500, (_, _) => false)
      .map(dot => "{dot.passer_id} passed {dot.passed_id}")
    == ["150 passed 0", "150 passed 100"]
}

test "a crossing is on both lines" {
  (passed, passer) = (truck(0, :entered(400)), truck(100, :entered(100)))
  scales = Scales([copy passed, copy passer], Period { first: 0, last: 1_439 }, 500)
  expect scales.crossing(passer, passed) == Point { across: 0.25, place: 100.0 }
}
