import ./examples { Example }
import ./state/source
import ./views/stage { Stage }

view Page() {
  <main>
    <header class="masthead">
      <h1>"Clap at Your Data"</h1>
      <p>"Every date becomes a stone step. Clap, and hear the shape of the time between them."</p>
    </header>
    <section class="hall" aria-label="The stairway">
      if source.found.stairway() is some(stairway) {
        <div class="scene"><Stage stairway={stairway} events={source.found.events}/></div>
      }
    </section>
    <section class="panel" aria-label="Dates to listen to">
      for example in Example.all {
        <button aria-pressed={source.example == example} on.click={source.show_example(example)}>
          {example.label}
        </button>
      }
    </section>
  </main>
}
