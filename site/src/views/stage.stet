// The picture of a stairway, with the listener at its foot.
import ../dates/reading { Event }
import ../picture/steps { Frame, Step }
import ../rules/stairway { Stairway }
import ./scenery { Backdrop, Listener, Shrine }

fn fitting_frame() -> Frame {
  if Window.matches_media("(max-width: 40rem)") { steps.narrow } else { steps.wide }
}

var frame = fitting_frame()

task follow_window {
  loop {
    await Window.wait_for(["resize"])
    @frame = fitting_frame()
  }
}

pub view Stage(stairway: Stairway, events: List<Event>) {
  live laid = steps.lay_out(stairway, @frame)

  <svg
    class="stage"
    viewBox="0 0 {@frame.width} {@frame.height}"
    role="img"
    aria-label="A stone stairway of {stairway.step_count().with_noun("step", "steps")}"
  >
    <Backdrop frame={@frame}/>
    <Stones laid={@laid}/>
    <Shrine frame={@frame}/>
    <Listener frame={@frame}/>
    <g class="dates" transform="translate(0 {@frame.ground + 26.0})">
      <text x={@frame.foot}>{events.first()?.when else ""}</text>
      if stairway.span > 0 {
        <text x={@frame.head} text-anchor="end">{events.last()?.when else ""}</text>
      }
    </g>
  </svg>
}

// The plaza with nothing built on it.
pub view EmptyStage() {
  <svg class="stage" viewBox="0 0 {@frame.width} {@frame.height}" aria-hidden="true">
    <Backdrop frame={@frame}/>
    <Listener frame={@frame}/>
  </svg>
}

view Stones(laid: List<Step>) {
  live wall = steps.wall(laid, @frame)

  // Past a few hundred, the lines between the stones would hide them.
  <g class="stones" class.crowded={laid.size > 300}>
    <path class="treads" d={steps.treads(laid)}/>
    <path class="risers" d={steps.risers(laid)}/>
    <path d={@wall} fill="url(#stone)"/>
    <path d={@wall} fill="url(#courses)"/>
    <path class="joints" d={steps.joints(laid, @frame)}/>
  </g>
}
