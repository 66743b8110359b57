// Where the listener chooses how the events are counted.
import ../dates/unit { Unit }
import ../state/source

pub view Choosing() {
  live offer = source.counted?.offer()

  <div class="choosing">
    <label>
      "Count by"
      <select value={source.unit} on.change={source.set_unit(value)}>
        for choice in Unit.all { <option value={choice.name}>{choice.name}</option> }
      </select>
    </label>
    if @offer is some(offer) {
      <button class="offer" on.click={source.set_unit(offer)}>"Count by the {offer.name}"</button>
    }
  </div>
}
