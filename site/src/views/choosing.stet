// Where the listener chooses which days are heard, and how their events are counted.
import time { Date }
import ../dates/unit { Unit }
import ../state/source

pub view Choosing() {
  live offer = source.counted?.offer()

  <div class="choosing">
    <label>
      "Count by"
      <select value={source.unit} on.change={source.set_unit(value)}>
        for choice in Unit.all { <option value={choice.name}>{choice.name}</option> }
      </select>
    </label>
    if @offer is some(offer) {
      <button class="offer" on.click={source.set_unit(offer)}>"Count by the {offer.name}"</button>
    }
    <div class="stretch">
      <DayField label="From" day={source.stretch.from} on.choose={source.set_from(value)}/>
      <DayField label="To" day={source.stretch.to} on.choose={source.set_to(value)}/>
      <button
        class="ghost small"
        disabled={source.stretch.is_whole()}
        on.click={source.show_whole()}
      >
        "Whole list"
      </button>
    </div>
  </div>
}

// Without `min`, a year before 1000 is taken to be half typed, and can't be chosen.
view DayField(label: Str, day: Date?, on.choose: Date?) {
  <label>
    {label}
    <input type="date" min="0001-01-01" max="9999-12-31" value={day} on.change={on.choose(value)}/>
  </label>
}
