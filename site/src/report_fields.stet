// The fields that the form for an earlier trip and the one for a correction share.
import editing { Draft }
import ../../src/port { Listed, Setup }
import ../../src/report { Outcome, Report }
import ./layout { Field }

pub type DayField = joining | last

// `on.day` says which day the driver has just changed.
pub view ReportFields(
  edit draft: Draft<Report>,
  setup: Setup,
  saved: Report? = none,
  on.day: DayField,
) {
  live outcome = @draft.outcome.value() else Outcome.entered

  <div class="pair">
    <Choice label="Gate" id={edit @draft.gate_id} list={setup.gates} kept={saved?.gate_id}/>
    <Choice label="Load" id={edit @draft.load_id} list={setup.loads} kept={saved?.load_id}/>
  </div>
  <div class="pair">
    <Field
      label="Day you joined"
      type="date"
      value={edit @draft.joined_on}
      on.input={on.day(:joining)}
      required
    />
    <Field label="Time you joined" type="time" value={edit @draft.joined_at} required/>
  </div>
  <label>
    "What happened?"
    <select value={edit @draft.outcome}>
      <option value="entered">"I got in"</option>
      <option value="waiting">"I'm still waiting"</option>
      <option value="gave_up">"I gave up and left"</option>
    </select>
  </label>
  if @outcome is not :waiting {
    verb = if @outcome is :entered { "got in" } else { "left" }
    <div class="pair">
      <Field
        label="Day you {verb}"
        type="date"
        value={edit @draft.ended_on}
        on.input={on.day(:last)}
        required
      />
      <Field label="Time you {verb}" type="time" value={edit @draft.ended_at} required/>
    </div>
  }
  <small class="muted">"Times are by the port's clock, {setup.port.clock.title}."</small>
}

// `kept` is what the trip already has, which is offered even if it has been retired since.
view Choice(label: Str, edit id: Draft<Text>, list: [Listed], kept: Text?) {
  <div>
    <label>
      {label}
      <select value={edit @id} required>
        <option value="">"Choose…"</option>
        for item in list if not item.is_retired or kept == item.id {
          <option value={item.id}>{item.name}</option>
        }
      </select>
    </label>
  </div>
}
