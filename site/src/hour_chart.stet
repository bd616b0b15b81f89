// A bar for each hour of the day, divided by what the passing trucks carried.
import ../../src/evidence { Evidence }
import ../../src/port { Setup }
import ./evidence_tables { active_loads }
import ./parts { LoadName }
import ./words

pub fn hour_totals(found: Evidence) -> List<Int> {
  List.filled_by(24, hour => found.loads.sum(load => load.passes.by_hour[hour]))
}

pub view HourChart(found: Evidence, setup: Setup) {
  live totals = hour_totals(found)
  live most = max(1, @totals.max() else 0)

  <ol class="hours" class.long-counts={@most >= 1_000} aria-label="Overtakings by hour">
    for hour, total in @totals key hour {
      <li>
        <span class="hour">{hour.zero_pad(2)}</span>
        <span class="bar" style.--share="{total * 1_000 / @most}">
          for load in found.loads if load.passes.by_hour[hour] > 0 {
            count = load.passes.by_hour[hour]
            <span
              class="load-{words.color_of(setup, load.id)}"
              style.flex-grow="{count}"
              title="{words.name_in(setup.loads, load.id)}: {count}"
            ></span>
          }
        </span>
        <span class="count" class.muted={total == 0}>{total.with_commas()}</span>
      </li>
    }
  </ol>
  <p class="legend">
    for load in active_loads(found) { <LoadName setup={setup} id={load.id}/> }
  </p>
}
