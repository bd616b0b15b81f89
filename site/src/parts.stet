// Small parts that several screens use.
import ../../src/port { Setup }
import ./words

// A form that edits needs a key, so that it starts afresh for another record. This is the key of
// one that never has another.
pub const only_record = 1

// A kind of load's name, with the color that it has in every drawing.
pub view LoadName(setup: Setup, id: Str) {
  <span class="load-name load-{words.color_of(setup, id)}">{words.name_in(setup.loads, id)}</span>
}

// One figure in a `<dl class="stats">`.
pub view Stat(label: Str, value: Str, note: Str = "") {
  <div>
    <dt>{label}</dt>
    <dd>{value}</dd>
    if not note.is_empty() { <dd class="muted">{note}</dd> }
  </div>
}
