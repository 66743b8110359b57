// The dialog in which the listener tries to pick the real stairway by ear.
import icons { Icon }
import widgets/dialog
import ../picture/steps { Frame }
import ../rules/comparison { Comparison }
import ../rules/lineup { Door, Lineup, door_count, luck }
import ../rules/stairway { Stairway }
import ../state/echoes
import ../state/player
import ../words

const rounds = 5
const letters = ["A", "B", "C"]

fn fresh_seed() -> u32 { u32(Random.below(1 << 32)) }

pub view BlindTest(comparison: Comparison, on.close) {
  var seed = fresh_seed()
  var round = 1
  var right = 0
  var guess: Door? = none
  var last_heard: Door? = none
  live drawn = Lineup.draw(comparison.yours, @seed)
  live sounds = @drawn?.sounds(comparison.scale, echoes.clap) else []

  fn listen(door: Door) {
    @last_heard = door
    player.clap_unseen(@sounds[door])
  }

  fn choose(door: Door) {
    @guess = door
    if @drawn?.answer == door { @right += 1 }
  }

  fn go_on() {
    player.stop()
    if @round == rounds { (@round, @right) = (1, 0) } else { @round += 1 }
    (@seed, @guess) = (fresh_seed(), none)
    Window.focus("door-0")
  }

  <dialog.Dialog class="blind-test" aria-label="Blind test" on.close={on.close()}>
    <h2>"Can you hear the real one?"</h2>
    if @drawn is some(line) {
      <p class="muted">"One door hides the dates as they happened. The other two hide shuffles."</p>
      <div class="doors">
        for door in 0..door_count {
          <div class="choice" class.real={@guess is not none and door == line.answer}>
            <button
              id="door-{door}"
              class="plain door"
              class.ringing={player.is_playing and @last_heard == door}
              aria-label="Clap at door {letters[door]}"
              on.click={listen(door)}
            >
              <strong>{letters[door]}</strong>
              if @guess is none {
                <Icon name={icons.hand}/>
              } else {
                <Profile stairway={line.stairways[door]}/>
              }
            </button>
            <button disabled={@guess is not none} on.click={choose(door)}>
              "It's {letters[door]}"
            </button>
          </div>
        }
      </div>
      <p class="outcome" role="status">
        if @guess is some(door) {
          <strong>
            if door == line.answer { "Yes" } else { "No" } ", it was {letters[line.answer]}. "
          </strong>
          if @round == rounds {
            {conclusion(@right)}
          } else {
            "That's {@right} of {@round} so far."
          }
        } else {
          "Round {@round} of {rounds}. Clap at each door, and then choose."
        }
      </p>
    } else {
      <p>"There's nothing to tell apart. These gaps make the same stairway in any order."</p>
    }
    <footer class="row">
      <button class="ghost end" on.click={on.close()}>"Close"</button>
      if @guess is not none {
        <button class="primary" autofocus on.click={go_on()}>
          if @round == rounds { "Play again" } else { "Next round" }
        </button>
      }
    </footer>
  </dialog.Dialog>
}

fn conclusion(right: Int) -> Text {
  chance = luck(right, rounds)
  meaning = if chance < 0.05 { "you can hear the order of these dates" } else { "it could be luck" }
  "You found {right} of {rounds}. Guessing does as well {words.figure(100.0 * chance)}% of the time, so {meaning}."
}

const small = Frame { width: 100.0, height: 60.0, foot: 0.0, head: 94.0, ground: 60.0, summit: 0.0 }

view Profile(stairway: Stairway) {
  <svg class="profile" viewBox="0 0 {small.width} {small.height}" aria-hidden="true">
    <path d={steps.wall(steps.lay_out(stairway, small), small)}/>
  </svg>
}
