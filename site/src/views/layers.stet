// The parts of the picture that are drawn from the dates, from the back to the front.
import ../picture/sky { Sky }
import ../picture/steps { Frame, Step }
import ../picture/wave { Wave }
import ../words
import ./scenery

pub view Stars(frame: Frame, heavens: Sky, stars: Text) {
  <text class="legend" x="18" y="27">
    "Each star is a gap. The shorter the gap, the higher it sings."
  </text>
  for level in heavens.levels() {
    <g class="level" class.typical={level.octave == 0} transform="translate(0 {level.y})">
      <text x={frame.foot - 16.0} y="4" text-anchor="end">{words.frequency(level.hertz)}</text>
      <line x1={frame.foot - 6.0} x2={frame.head + 6.0}/>
    </g>
  }
  <path class="halos" d={stars}/>
  <path class="stars" d={stars}/>
}

pub view Stones(frame: Frame, laid: List<Step>, risers: Text) {
  live wall = steps.wall(laid, frame)

  // The lines between the stones get thinner as they crowd, or they'd black out the wall.
  joint_width = min(1.0, 200.0 / F64(laid.size))

  <g class="stones">
    <path class="treads" d={steps.treads(laid)}/>
    <path class="risers" d={risers}/>
    <path d={@wall} fill="url(#stone)"/>
    <path d={@wall} fill="url(#courses)"/>
    <path class="joints" stroke-width={joint_width} d={steps.joints(laid, frame)}/>
  </g>
}

// The stairs and stars light up as their echoes are heard.
pub view Answering(passing: Wave, laid: List<Step>, risers: Text, stars: Text) {
  <clipPath id="answered"><rect width={passing.front()} height={passing.frame.height}/></clipPath>
  <g class="lit" clip-path="url(#answered)" opacity={passing.glow()}>
    <path class="lit-risers" d={risers}/>
    <path class="lit-halos" d={stars}/>
    <path class="lit-stars" d={stars}/>
  </g>
  <g class="ripples">
    (hands_x, hands_y) = scenery.hands(passing.frame)
    if passing.outgoing(hands_x, hands_y) is some(path) { <path class="outgoing" d={path}/> }
    for ripple in passing.ripples(laid) { <path d={ripple.path} opacity={ripple.opacity}/> }
  </g>
}

pub view Marker(frame: Frame, step: Step) {
  <line class="marker" x1={step.x} x2={step.x} y1="44" y2={frame.ground}/>
  <circle class="marker" cx={step.x} cy={step.top} r="4"/>
}
