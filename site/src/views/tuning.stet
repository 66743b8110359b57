// The scale that all three stairways share, and what it means in time and in stone.
import ../dates/reading { Event }
import ../rules/comparison { Comparison }
import ../rules/notes
import ../state/echoes
import ../state/player
import ../words

fn let_page_choose() {
  echoes.choose_note(none)
  player.clap()
}

pub view Tuning(comparison: Comparison) {
  live pitch = words.named_pitch(comparison.scale.pitch)

  <div class="tuning">
    <div class="dial">
      <label for="pitch">"Pitch of the typical gap"</label>
      <strong class="pitch">{@pitch}</strong>
      <button
        class="ghost small"
        disabled={echoes.chosen_note is none}
        on.click={let_page_choose()}
      >
        "Choose for me"
      </button>
      <input
        id="pitch"
        type="range"
        min="0"
        max={notes.highest}
        aria-valuetext={@pitch}
        value={echoes.note}
        on.input={echoes.choose_note(value)}
        on.change={player.clap()}
      />
    </div>
    <Figures comparison={comparison}/>
  </div>
}

view Figures(comparison: Comparison) {
  (scale, span) = (comparison.scale, comparison.yours.span)

  <dl class="figures">
    for (title, length) in [("Typical gap", Int(scale.typical_gap)), ("First to last", Int(span))]
        key title {
      <div>
        <dt>{title}</dt>
        <dd><strong>{words.period(length)}</strong></dd>
        <dd>"{words.duration(scale.seconds(length))} of sound"</dd>
        <dd>"{words.distance(scale.meters(length))} of stone"</dd>
      </div>
    }
  </dl>
}

const patience_seconds = 10.0

// One mistyped year can stretch an echo to hours, so this points at the likeliest place for one.
pub view LongSilence(comparison: Comparison, events: List<Event>) {
  (at, longest) = comparison.yours.longest_gap() else return
  seconds = comparison.scale.seconds(longest)

  if seconds > patience_seconds {
    <p class="alert warning">
      "The silence from {events[at].when} to {events[at + 1].when} takes {words.duration(seconds)} to play. If that's a surprise, check those dates."
    </p>
  }
}
