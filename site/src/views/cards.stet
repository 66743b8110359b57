// The three stairways side by side. Pressing one turns to face it, and claps.
import ../picture/waveform { half_height }
import ../rules/character { character_of }
import ../rules/comparison { Kind }
import ../rules/hall { Hall }
import ../state/echoes
import ../state/player
import ../words

table difference(kind: Kind) -> Str {
  :yours    => "A step for every date"
  :evened   => "Same span, equal gaps"
  :shuffled => "Same gaps, new order"
}

pub view Cards(hall: Hall) {
  <div class="cards">
    for kind in Kind.all { <Card hall={hall} kind={kind}/> }
  </div>
}

view Card(hall: Hall, kind: Kind) {
  live heard = words.verdict(character_of(hall.comparison.stairway(kind)), hall.comparison.scale)

  <button
    class="plain stairway voice-{kind.name}"
    aria-label={kind.label}
    aria-describedby="sound-{kind.name}"
    aria-pressed={echoes.facing == kind}
    on.click={player.clap_at(kind)}
  >
    <span class="title">
      <strong>{kind.label}</strong><span id="sound-{kind.name}">{@heard.name}</span>
    </span>
    <svg
      viewBox="0 {-half_height} {hall.outline(kind).size} {2.0 * half_height}"
      preserveAspectRatio="none"
      aria-hidden="true"
    >
      <path class="waveform" d={waveform.path(hall.outline(kind), hall.loudest)}/>
    </svg>
    <small>{difference(kind)}</small>
  </button>
}
