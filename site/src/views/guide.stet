// The reading matter at the foot of the page.
import ./keys { KeySheet }

pub view Guide() {
  <footer class="guide">
    <section>
      <h2>"Why stairs sing"</h2>
      <p>
        "Clap before the great pyramid at Chichén Itzá, and it chirps back like a bird. Each step returns its own echo, and they come so close together that the ear hears a pitch."
      </p>
      <p>
        "Here the steps are your dates. Each one sends back exactly one echo, and events that happened together add up to a louder one."
      </p>
    </section>
    <section>
      <h2>"What to listen for"</h2>
      <p>
        "A habit is a tone, a quickening is a chirp, and bursts are a rattle. The "
        <strong class="voice-evened">"evened"</strong>
        " stairway is how it would sound if it had run like clockwork."
      </p>
      <p>
        "The "
        <strong class="voice-shuffled">"shuffled"</strong>
        " one keeps every gap, and loses only their order. Whatever vanishes in a shuffle was a pattern in time. A rattle often survives, since its long silences do."
      </p>
    </section>
    <section class="wide-only">
      <h2>"Keys"</h2>
      <KeySheet/>
    </section>
  </footer>
}
