// The picture of a stairway, with the listener at its foot.
import ../dates/reading { Event }
import ../picture/sky { Sky }
import ../picture/steps { Frame, Step }
import ../picture/wave { Wave }
import ../rules/comparison { Comparison, Kind }
import ../state/player
import ../words
import ./scenery { Backdrop, Listener, Shrine }

fn fitting_frame() -> Frame {
  if Window.matches_media("(max-width: 40rem)") { steps.narrow } else { steps.wide }
}

var frame = fitting_frame()

task follow_window {
  loop {
    await Window.wait_for(["resize"])
    @frame = fitting_frame()
  }
}

// Past this many steps, the lines between the stones would hide them.
const most_roomy_steps = 300

pub view Stage(comparison: Comparison, kind: Kind, events: List<Event>) {
  live laid = steps.lay_out(comparison.stairway(kind), @frame)
  live heavens = Sky.over(comparison)
  live stars = @heavens.stars(comparison.stairway(kind), @laid)
  live risers = steps.risers(@laid)
  live duration = comparison.scale.seconds(comparison.yours.span)

  <svg
    class="stage"
    class.crowded={@laid.size > most_roomy_steps}
    viewBox="0 0 {@frame.width} {@frame.height}"
    role="img"
    aria-label="A stone stairway of {@laid.size.with_noun("step", "steps")}"
    on.click={player.clap()}
  >
    <Backdrop frame={@frame}/>
    if not @stars.is_empty() { <Stars heavens={@heavens} stars={@stars}/> }
    <Stones laid={@laid} risers={@risers}/>
    <Shrine frame={@frame}/>
    if player.elapsed is some(elapsed) {
      <Answering
        passing={Wave { frame: @frame, elapsed, duration: @duration }}
        laid={@laid}
        risers={@risers}
        stars={@stars}
      />
    }
    <Listener frame={@frame} is_clapping={(player.elapsed else 1.0) < 0.18}/>
    <g class="dates" transform="translate(0 {@frame.ground + 26.0})">
      <text x={@frame.foot}>{events.first()?.when else ""}</text>
      if comparison.yours.span > 0 {
        <text x={@frame.head} text-anchor="end">{events.last()?.when else ""}</text>
      }
    </g>
  </svg>
}

// The plaza with nothing built on it.
pub view EmptyStage() {
  <svg viewBox="0 0 {@frame.width} {@frame.height}" aria-hidden="true">
    <Backdrop frame={@frame}/>
    <Listener frame={@frame} is_clapping={false}/>
  </svg>
}

view Stars(heavens: Sky, stars: Text) {
  <text class="legend" x="18" y="27">
    "Each star is a gap. The shorter the gap, the higher it sings."
  </text>
  for level in heavens.levels() {
    <g class="level" class.typical={level.octave == 0} transform="translate(0 {level.y})">
      <text x={@frame.foot - 16.0} y="4" text-anchor="end">{words.frequency(level.hertz)}</text>
      <line x1={@frame.foot - 6.0} x2={@frame.head + 6.0}/>
    </g>
  }
  <path class="halos" d={stars}/>
  <path class="stars" d={stars}/>
}

view Stones(laid: List<Step>, risers: Text) {
  live wall = steps.wall(laid, @frame)

  <g class="stones">
    <path class="treads" d={steps.treads(laid)}/>
    <path class="risers" d={risers}/>
    <path d={@wall} fill="url(#stone)"/>
    <path d={@wall} fill="url(#courses)"/>
    <path class="joints" d={steps.joints(laid, @frame)}/>
  </g>
}

// The stairs and stars light up as their echoes are heard.
view Answering(passing: Wave, laid: List<Step>, risers: Text, stars: Text) {
  <clipPath id="answered"><rect width={passing.front()} height={@frame.height}/></clipPath>
  <g class="lit" clip-path="url(#answered)" opacity={passing.glow()}>
    <path class="lit-risers" d={risers}/>
    <path class="lit-halos" d={stars}/>
    <path class="lit-stars" d={stars}/>
  </g>
  <g class="ripples">
    (hands_x, hands_y) = scenery.hands(@frame)
    if passing.outgoing(hands_x, hands_y) is some(path) { <path class="outgoing" d={path}/> }
    for ripple in passing.ripples(laid) { <path d={ripple.path} opacity={ripple.opacity}/> }
  </g>
}
