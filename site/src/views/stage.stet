// The picture of a stairway, with the listener at its foot.
import ../dates/reading { Event }
import ../picture/caption
import ../picture/sky { Sky }
import ../picture/steps { Frame }
import ../picture/wave { Wave }
import ../rules/comparison { Comparison, Kind }
import ../state/player
import ./layers { Answering, Marker, Stars, Stones }
import ./scenery { Backdrop, Listener, Shrine }

fn fitting_frame() -> Frame {
  if Window.matches_media("(max-width: 40rem)") { steps.narrow } else { steps.wide }
}

var frame = fitting_frame()

task follow_window {
  loop {
    await Window.wait_for(["resize"])
    @frame = fitting_frame()
  }
}

// Past this many steps, the stars are drawn smaller and the stones don't slide.
const most_roomy_steps = 300

pub view Stage(comparison: Comparison, kind: Kind, events: List<Event>) {
  live laid = steps.lay_out(comparison.stairway(kind), @frame)
  live heavens = Sky.over(comparison)
  live stars = @heavens.stars(comparison.stairway(kind), @laid)
  live risers = steps.risers(@laid)
  live duration = comparison.scale.seconds(comparison.yours.span)

  // The step that's pointed at may have gone, if the dates have changed since.
  var last_pointed: Int? = none
  live pointed = if @last_pointed is some(step) and step < @laid.size { step } else { none }

  fn point_at(event: PointerEvent) {
    @last_pointed = caption.nearest(@laid, event.x * @frame.width / event.width)
  }

  fn climb(is_upward: Bool) {
    highest = @laid.size - 1
    (first, last) =
      @pointed.map(step => caption.stack_at(comparison.stairway(kind), step)) else (highest + 1, -1)
    @last_pointed = if is_upward { min(last + 1, highest) } else { max(first - 1, 0) }
  }

  <svg
    class="stage"
    class.crowded={@laid.size > most_roomy_steps}
    class.captioned={@pointed is not none}
    viewBox="0 0 {@frame.width} {@frame.height}"
    role="button"
    aria-label="Clap at a stone stairway of {@laid.size.with_noun("step", "steps")}"
    tabindex="0"
    on.click={player.clap()}
    on.keydown.enter={player.clap()}
    on.keydown.space.prevent={player.clap()}
    on.pointermove={point_at(event)}
    on.pointerleave={@last_pointed = none}
    on.keydown.right.prevent={climb(true)}
    on.keydown.left.prevent={climb(false)}
    on.blur={@last_pointed = none}
  >
    <Backdrop frame={@frame}/>
    if not @stars.is_empty() {
      <Stars frame={@frame} heavens={@heavens} stars={@stars}/>
    }
    <Stones frame={@frame} laid={@laid} risers={@risers}/>
    <Shrine frame={@frame}/>
    if player.elapsed is some(elapsed) {
      <Answering
        passing={Wave { frame: @frame, elapsed, duration: @duration }}
        laid={@laid}
        risers={@risers}
        stars={@stars}
      />
    }
    if @pointed is some(step) { <Marker frame={@frame} step={@laid[step]}/> }
    <Listener frame={@frame} is_clapping={(player.elapsed else 1.0) < 0.18}/>
    <g class="dates" transform="translate(0 {@frame.ground + 26.0})">
      first = events.first()?.when else ""
      last = if comparison.yours.span > 0 { events.last()?.when else "" } else { "" }
      (left, right) = @frame.date_places(first, last)
      <text x={left}>{first}</text>
      if not last.is_empty() { <text x={right} text-anchor="end">{last}</text> }
    </g>
  </svg>
  <p class="caption" aria-live="polite">
    if @pointed is some(step) {
      said = caption.describe(comparison, kind, events, step)
      <strong>{said.title}</strong>
      <span>{said.detail}</span>
    }
  </p>
}

// The plaza with nothing built on it.
pub view EmptyStage() {
  <svg viewBox="0 0 {@frame.width} {@frame.height}" aria-hidden="true">
    <Backdrop frame={@frame}/>
    <Listener frame={@frame} is_clapping={false}/>
  </svg>
}
