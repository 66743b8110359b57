// What to say about a step that the listener points at. Steps that stand together are described
// together, since they can't be pointed at apart.
import ../dates/reading { Event }
import ../rules/comparison { Comparison, Kind }
import ../rules/stairway { Stairway }
import ../words
import ./steps { Step }

pub fn nearest(laid: [Step], x: F64) -> Int {
  var best = 0
  for i, step in laid {
    if (step.x - x).abs() < (laid[best].x - x).abs() { best = i }
  }

  best
}

// The first and the last of the steps that stand where this one does.
pub fn stack_at(stairway: Stairway, step: Int) -> (Int, Int) {
  before = stairway.gaps[..step].find_last_where(gap => gap > 0) else -1
  after = stairway.gaps[step..].find_where(gap => gap > 0) else (stairway.gaps.size - step)
  (before + 1, step + after)
}

pub data Caption { title: Text, detail: Text }

pub fn describe(compared: Comparison, kind: Kind, events: [Event], step: Int) -> Caption {
  stairway = compared.stairway(kind)
  (first, last) = stack_at(stairway, step)
  number = if first == last { "Step {first + 1}" } else { "Steps {first + 1}–{last + 1}" }
  gap = if first == 0 {
    "the first echo"
  } else {
    "{words.period(stairway.gaps[first - 1])} after the one before"
  }

  // An evened or a shuffled step has moved, so it's no longer any one event.
  if kind is not :yours { return Caption { title: number, detail: gap } }
  Caption { title: named(events[first..last + 1]), detail: "{number}, {gap}" }
}

const most_notes = 3

fn named(together: [Event]) -> Text {
  // Events that share a unit needn't have happened at once.
  (first, last) = (together[0], together[together.size - 1])
  when = if first.at == last.at { first.when } else { "{first.when} to {last.when}" }
  notes = together.map(event => event.note).filter(note => not note.is_empty())
  if notes.is_empty() { return when }
  more = if notes.size > most_notes { "; …" } else { "" }
  "{when} · {notes[..min(notes.size, most_notes)].join("; ")}{more}"
}
