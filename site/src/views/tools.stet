// The other things to do with a stairway.
import icons { Icon }
import widgets/toasts
import ../rules/hall { Hall }
import ../rules/wav
import ../state/echoes
import ../state/player
import ../state/source
import ./blind_test { BlindTest }

// A file is made all at once, and a minute of it is already 6 MB.
const longest_file_seconds = 60.0

fn save_sound(hall: Hall) {
  sound = hall.sound(echoes.facing)
  if sound.seconds() > longest_file_seconds {
    toasts.show("This echo is too long to save. The most is a minute.", kind: :warning)
    return
  }

  contents = wav.encode(sound.samples(0, sound.length()))
  Files.download(Files.from_bytes("echo-{echoes.facing.name}.wav", "audio/wav", contents))
}

pub view Tools(hall: Hall) {
  var is_testing = false

  fn show_test(is_shown: Bool) {
    player.stop()
    @is_testing = is_shown
  }

  <div class="row tools">
    <button on.click={player.clap_at_each()}>
      <Icon name={icons.list_music}/>"Hear all three"
    </button>
    <button on.click={player.clap_at_new_shuffle()}>
      <Icon name={icons.shuffle}/>"Shuffle again"
    </button>
    <button on.click={show_test(true)}><Icon name={icons.ear}/>"Test your ears"</button>
    <button on.click={save_sound(hall)}><Icon name={icons.download}/>"Save the sound"</button>
  </div>
  if @is_testing {
    <BlindTest
      key={(source.text, source.unit, source.stretch)}
      comparison={hall.comparison}
      on.close={show_test(false)}
    />
  }
}
