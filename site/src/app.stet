import widgets/toasts
import ./dates/counting { most_events }
import ./speaker { BrowserSpeaker, Speaker }
import ./state/echoes
import ./state/player
import ./state/source
import ./state/switching
import ./views/answer { Answer }
import ./views/cards { Cards }
import ./views/choosing { Choosing }
import ./views/dates_panel { DatesPanel }
import ./views/guide { Guide }
import ./views/keys
import ./views/lists { Lists }
import ./views/stage { EmptyStage, Stage }
import ./views/tools { Tools }
import ./views/tuning { LongSilence, Tuning }

with Speaker = BrowserSpeaker {}

// Every sound goes through the one function that's proved to play it whole.
claim never uses Speaker.queue except [player.perform]

// Dates can be pasted anywhere on the page.
fn paste(event: TextEvent) {
  if not event.in_text_field and not event.text.is_blank() { switching.replace_text(event.text) }
}

view Page() {
  live events = source.counted?.events else []

  <main
    on.paste={paste(event)}
    on.keydown={keys.press(event)}
    on.mousedown={tuning.press_down(event)}
    on.mouseup={tuning.release(event)}
  >
    <header class="masthead">
      <h1>"Clap at Your Data"</h1>
      <p>"Every date becomes a stone step. Clap, and hear the shape of the time between them."</p>
    </header>
    <Lists/>
    <section class="hall" aria-label="The stairway">
      if echoes.built is some(hall) {
        <div class="scene voice-{echoes.facing.name}">
          <Stage comparison={hall.comparison} kind={echoes.facing} events={@events}/>
          <Answer comparison={hall.comparison}/>
        </div>
      } else {
        <div class="scene"><EmptyStage/><Invitation/></div>
      }
      // This stays while the stairway comes and goes, so that its fields keep the focus.
      <Choosing/>
      if echoes.built is some(hall) {
        <LongSilence comparison={hall.comparison} events={@events}/>
        <Cards hall={hall}/>
        <Tools hall={hall}/>
        if hall.comparison.yours.span > 0 { <Tuning comparison={hall.comparison}/> }
      }
    </section>
    <DatesPanel/>
    <Guide/>
    <toasts.ToastList/>
  </main>
}

view Invitation() {
  <div class="invitation">
    if source.count_in_stretch > most_events {
      <TooMany/>
    } else if source.stretch.is_backward() {
      <h2>"From is after To"</h2>
      <p>"Change one of them, or go back to the whole list."</p>
    } else if not source.stretch.is_whole() {
      <h2>"No event is in the stretch"</h2>
      <p>"Try other days, or go back to the whole list."</p>
    } else {
      <h2>"Nothing to echo yet"</h2>
      <p>
        "Paste the dates of anything that keeps happening: books finished, letters received, haircuts, commits."
      </p>
    }
  </div>
}

view TooMany() {
  live latest_from = source.stretch.latest_from(source.found.events, most_events)

  <h2>"That's too many steps"</h2>

  limit = "A stairway holds {most_events.with_commas()} events"

  if @latest_from is some(day) {
    <p>"{limit}. Try a shorter stretch of your list."</p>
    <button class="primary" on.click={source.set_from(day)}>"Hear the latest"</button>
  } else {
    <p>"{limit}, and the last day alone has more."</p>
  }
}
