import ./examples { Example }
import ./speaker { BrowserSpeaker, Speaker }
import ./state/echoes
import ./state/source
import ./views/answer { Answer }
import ./views/stage { Stage }

with Speaker = BrowserSpeaker {}

view Page() {
  <main>
    <header class="masthead">
      <h1>"Clap at Your Data"</h1>
      <p>"Every date becomes a stone step. Clap, and hear the shape of the time between them."</p>
    </header>
    <section class="hall" aria-label="The stairway">
      if echoes.built is some(hall) {
        <div class="scene">
          <Stage stairway={hall.comparison.yours} events={source.found.events}/>
          <Answer comparison={hall.comparison}/>
        </div>
      }
    </section>
    <section class="panel" aria-label="Dates to listen to">
      for example in Example.all {
        <button aria-pressed={source.example == example} on.click={source.show_example(example)}>
          {example.label}
        </button>
      }
    </section>
  </main>
}
