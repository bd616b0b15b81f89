import colors

test "a length of time is in hours and minutes, until it's a hundred hours" {
  expect [0, 59, 60, 200, 5_999].map(length)
    == ["0 min", "59 min", "1 h", "3 h 20 min", "99 h 59 min"]
  expect length(6_029) == "100 h" and length(60_030) == "1,001 h"
}

test "a share is rounded to the nearest percent" {
  expect share(1, 3) == "33%" and share(2, 3) == "67%" and share(0, 0) == "0%"
}

test "a long wait is spelled out to the minute, in hours and in days" {
  expect long_length(2_880) == "48 hours (2 days)"
  expect long_length(14_761) == "246 hours and 1 minute (10 days, 6 hours and 1 minute)"
}

type Hour = Int where 0 <= it <= 23

// Each item is one overtaking.
test "the hours that are named are all those that none beats, in order, unless over three tie" (
  first: Hour,
  more: List<Hour>,
) {
  passes = more + [first]
  by_hour = List.filled_by(24, hour => passes.count(it => it == hour))
  unbeaten = List.filled_by(24, hour => hour).filter(hour => by_hour.all(it => it <= by_hour[hour]))
  sentence = worst_hours(by_hour)
  named = sentence.words().list().filter_map(word => word.strip_suffix(":00")?.to_int())
  expect named == if unbeaten.size <= 3 { unbeaten } else { [] }
  expect sentence.contains(" {unbeaten.size} hours tie") == (unbeaten.size > 3)
  expect sentence.ends_with(
    "with {by_hour[unbeaten[0]]}{if unbeaten.size > 1 { " each" } else { "" }}."
  )
}

const style_sheet: Str = embed "../style.css"

// The two colors that the sheet gives a class. The first is for light screens and for paper.
fn light_and_dark(number: Int) -> List<colors.Color> {
  rule = style_sheet.cut_text(".load-{number} \{ --load: light-dark(").1 else panic("no such rule")
  rule.cut(')').0.split(',').list().map(it => colors.parse(it.trim()) else panic("not a color"))
}

// In Oklab, where about 0.02 can just be seen.
fn distance(first: colors.Color, second: colors.Color) -> F64 {
  (a, b) = (first.to_oklab(), second.to_oklab())
  [a.0 - b.0, a.1 - b.1, a.2 - b.2].sum(gap => gap * gap).sqrt()
}

test "no two of the first sixteen kinds of load have colors that are close" {
  loads = List.filled_by(16, i => Listed { id: "{i}", name: "Load", is_retired: i % 3 == 0 })
  setup = Setup { port: port.About { name: "Tema", clock: :gmt }, gates: [], loads, allowance: 15 }
  looks = loads.map(load => light_and_dark(color_of(setup, load.id)))
  for i, look in looks {
    for other in looks[..i] {
      expect distance(look[0], other[0]) >= 0.1 and distance(look[1], other[1]) >= 0.08
    }
  }
}
