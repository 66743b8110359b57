// The Clap button, and what to listen for.
import icons { Icon }
import ../rules/character { character_of }
import ../rules/comparison { Comparison }
import ../state/echoes
import ../state/player
import ../state/source
import ../words

pub view Answer(comparison: Comparison) {
  live verdict = words.verdict(character_of(comparison.stairway(echoes.facing)), comparison.scale)

  <div class="answer">
    <button class="primary clap" on.click={player.clap()}><Icon name={icons.hand}/>"Clap"</button>
    <div class="verdict" role="status">
      <h2>{@verdict.name}</h2>
      <p>{@verdict.reason}</p>
      if source.counted is some(counted) and counted.unit is not :second {
        <p class="counted">{words.as_counted(counted)}</p>
      }
    </div>
    <button class="ghost" disabled={not player.is_playing} on.click={player.stop()}>
      <Icon name={icons.square}/>"Stop"
    </button>
  </div>
  if player.is_mute {
    <p class="alert warning" role="alert">"This browser wouldn't play the sound."</p>
  }
}
