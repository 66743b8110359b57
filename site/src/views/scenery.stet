// The parts of the picture that don't depend on the dates.
import ../picture/steps { Frame }

pub view Backdrop(frame: Frame) {
  <defs>
    <linearGradient id="dusk" x1="0" y1="0" x2="0" y2="1">
      <stop offset="0" stop-color="#0e1230"/>
      <stop offset="0.45" stop-color="#26234f"/>
      <stop offset="0.72" stop-color="#6b3f63"/>
      <stop offset="0.9" stop-color="#d9805f"/>
    </linearGradient>
    <radialGradient id="sunset">
      <stop offset="0" stop-color="#ffd08a" stop-opacity="0.85"/>
      <stop offset="1" stop-color="#f08a5d" stop-opacity="0"/>
    </radialGradient>
    <linearGradient id="stone" x1="0" y1="0" x2="0.4" y2="1">
      <stop offset="0" stop-color="#96725f"/>
      <stop offset="1" stop-color="#523e45"/>
    </linearGradient>
    <pattern id="courses" width="40" height="13" patternUnits="userSpaceOnUse">
      <path d="M0,0.5H40" stroke="#1c1420" stroke-opacity="0.22"/>
    </pattern>
  </defs>
  <rect width={frame.width} height={frame.height} fill="url(#dusk)"/>
  <g transform="translate(0 {frame.ground})">
    <ellipse cx="90" cy="-45" rx="330" ry="150" fill="url(#sunset)"/>
    <path fill="#5a3757" d="M0,-62Q50,-78 110,-60T230,-72T370,-96T520,-84T700,-110T1000,-90V0H0Z"/>
    <path fill="#38263f" d="M0,-40Q70,-52 150,-40T320,-48T560,-52T1000,-44V0H0Z"/>
    <rect y="-26" width={frame.width} height="100" fill="#211826"/>
  </g>
}

// The shrine on the top landing.
pub view Shrine(frame: Frame) {
  <g transform="translate({(frame.head + frame.width) / 2.0 - 2.0} {frame.summit - 3.0})">
    <path fill="#d9a877" d="M-26,0l-18,-9v-38l18,9Z"/>
    <path fill="#8a6858" d="M-26,0h56v-38h-56Z"/>
    <path fill="#2a1c26" d="M-6,0v-21l3,-5h10l3,5v21Z"/>
    <path fill="#ecc08d" d="M-30,-36l-18,-9v-7l18,9Z"/>
    <path fill="#a07b63" d="M-30,-36h64v-7h-64Z"/>
    <path fill="#b8937a" d="M-30,-43l-18,-9h64l18,9Z"/>
  </g>
}

pub view Listener(frame: Frame, is_clapping: Bool) {
  <g
    class="listener"
    class.clapping={is_clapping}
    transform="translate({listener_x(frame)} {frame.ground - 6.0})"
  >
    <ellipse cx="16" cy="1" rx="28" ry="3" fill="#0d0a12" opacity="0.6"/>
    <circle cx="1" cy="-55" r="6.5"/>
    <path class="body" d="M0,-43V-25"/>
    <path class="limb" d="M-1,-25L-5,-1M1,-25L6,-1"/>
    <path class="limb upper arm" d="M1,-42L11,-38L20,-46"/>
    <path class="limb lower arm" d="M1,-42L10,-33L21,-35"/>
  </g>
}

fn listener_x(frame: Frame) -> F64 { frame.foot * 0.3 }

// Where the listener's hands meet.
pub fn hands(frame: Frame) -> (F64, F64) { (listener_x(frame) + 21.0, frame.ground - 47.0) }
