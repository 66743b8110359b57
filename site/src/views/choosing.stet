// Where the listener chooses how the events are counted.
import ../dates/unit { Unit }
import ../state/source

pub view Choosing() {
  <div class="choosing">
    <label>
      "Count by"
      <select value={source.unit} on.change={source.set_unit(value)}>
        for choice in Unit.all { <option value={choice.name}>{choice.name}</option> }
      </select>
    </label>
  </div>
}
