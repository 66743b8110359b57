// The scale that all three stairways share, and what it means in time and in stone.
import browser
import ../dates/reading { Event }
import ../rules/comparison { Comparison }
import ../rules/length
import ../rules/notes
import ../state/echoes
import ../state/player
import ../words

fn let_page_choose() {
  echoes.choose_note(none)
  player.clap()
}

pub view Tuning(comparison: Comparison) {
  live pitch = words.named_pitch(comparison.scale.pitch)

  <div class="tuning">
    <div class="dial">
      <label for="pitch">"Pitch of the typical gap"</label>
      <strong class="pitch">{@pitch}</strong>
      <button
        class="ghost small"
        disabled={echoes.setting is :page and echoes.typed_length.is_blank()}
        on.click={let_page_choose()}
      >
        "Choose for me"
      </button>
      <input
        id="pitch"
        type="range"
        min="0"
        max={notes.highest}
        aria-valuetext={@pitch}
        value={notes.nearest(comparison.scale.pitch)}
        on.input={echoes.choose_note(value)}
        on.change={player.clap()}
      />
    </div>
    <LengthField comparison={comparison}/>
    <Figures comparison={comparison}/>
  </div>
}

fn enter_length() {
  if echoes.enter_length() { player.clap() }
}

// Leaving a changed length can make a warning come or go, which would move a button from under its
// press. So the button takes the focus only as it's released, just before its click.
pub fn press_down(event: PointerEvent) {
  if button_left_for(event) is not none { event.prevent_default() }
}

pub fn release(event: PointerEvent) {
  if button_left_for(event) is some(button) { button.focus() }
}

fn button_left_for(event: PointerEvent) -> HTMLButtonElement? {
  if not echoes.is_length_changed { return none }
  target = try browser.event_of(event.handle)?.target
  target.as<Element>()?.closest("button")
}

view LengthField(comparison: Comparison) {
  live is_refused =
    not echoes.entered_length.is_blank() and length.parse(echoes.entered_length) is none

  <div class="length">
    <label for="length">"Make it last"</label>
    // on.change wouldn't hear Enter on a length that's unchanged, which claps again.
    <input
      id="length"
      inputmode="decimal"
      autocomplete="off"
      aria-describedby="length-unit length-note"
      aria-invalid={@is_refused}
      value={echoes.typed_length}
      on.input={echoes.type_length(value)}
      on.keydown.enter={enter_length()}
      on.blur={if echoes.is_length_changed { enter_length() }}
    />
    <span id="length-unit">"seconds"</span>
    <p id="length-note" class="warning" role="status">
      if @is_refused {
        "It takes 0.1 to 30 seconds, in whole tenths."
      } else if echoes.setting is :length(asked)
          and length.fit(comparison.yours, asked).is_limited {
        nearest = words.duration(comparison.scale.seconds(comparison.yours.span))
        "The nearest in hearing range is {nearest}."
      }
    </p>
  </div>
}

view Figures(comparison: Comparison) {
  (scale, span) = (comparison.scale, comparison.yours.span)

  <dl class="figures">
    for (title, length) in [("Typical gap", Int(scale.typical_gap)), ("First to last", Int(span))]
        key title {
      <div>
        <dt>{title}</dt>
        <dd><strong>{words.period(length)}</strong></dd>
        <dd>"{words.duration(scale.seconds(length))} of sound"</dd>
        <dd>"{words.distance(scale.meters(length))} of stone"</dd>
      </div>
    }
  </dl>
}

const patience_seconds = 10.0

// One mistyped year can stretch an echo to hours, so this points at the likeliest place for one.
pub view LongSilence(comparison: Comparison, events: List<Event>) {
  (at, longest) = comparison.yours.longest_gap() else return
  seconds = comparison.scale.seconds(longest)

  if seconds > patience_seconds {
    <p class="alert warning">
      "The silence from {events[at].when} to {events[at + 1].when} takes {words.duration(seconds)} to play. If that's a surprise, check those dates."
    </p>
  }
}
