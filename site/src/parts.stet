// Small views that several screens draw.
import ../../src/port { Setup }
import ./words

// A kind of load's name, with the color that it has in every drawing.
pub view LoadName(setup: Setup, id: Str) {
  <span class="load-name load-{words.color_of(setup, id)}">{words.name_in(setup.loads, id)}</span>
}

// One figure in a `<dl class="stats">`.
pub view Stat(label: Str, value: Str, note: Str = "") {
  <div>
    <dt>{label}</dt>
    <dd>{value}</dd>
    if not note.is_empty() { <dd class="muted">{note}</dd> }
  </div>
}
