// Where the listener chooses which days are heard, and how their events are counted.
import ../dates/unit { Unit }
import ../state/source

pub view Choosing() {
  live offer = source.counted?.offer()

  <div class="choosing">
    <label>
      "Count by"
      <select value={source.unit} on.change={source.set_unit(value)}>
        for choice in Unit.all { <option value={choice.name}>{choice.name}</option> }
      </select>
    </label>
    if @offer is some(offer) {
      <button class="offer" on.click={source.set_unit(offer)}>"Count by the {offer.name}"</button>
    }
    <div class="stretch">
      <label>
        "From"
        <input
          type="date"
          max="9999-12-31"
          value={source.stretch.from}
          on.change={source.set_from(value)}
        />
      </label>
      <label>
        "To"
        <input
          type="date"
          max="9999-12-31"
          value={source.stretch.to}
          on.change={source.set_to(value)}
        />
      </label>
      <button
        class="ghost small"
        disabled={source.stretch.is_whole()}
        on.click={source.show_whole()}
      >
        "Whole list"
      </button>
    </div>
  </div>
}
