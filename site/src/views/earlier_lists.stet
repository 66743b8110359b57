// The lists that were replaced, to bring back or forget.
import ../dates/reading { first_line }
import ../shelf { Kept }
import ../state/earlier
import ../state/switching

pub view EarlierLists() {
  if not earlier.lists.is_empty() {
    <section class="earlier" aria-labelledby="earlier-lists">
      <h2 id="earlier-lists">"Earlier lists"</h2>
      <ul class="list" tabindex="-1">
        for row, kept in earlier.lists key kept.list.text {
          <EarlierList kept={kept} row={row}/>
        }
      </ul>
    </section>
  }
}

view EarlierList(kept: Kept, row: Int) {
  live title = first_line(kept.list.text) else ""

  <li>
    <div id="earlier-list-{row}">
      <span>{@title}</span>
      <small>{kept.event_count.with_noun("event", "events")}</small>
      if not earlier.is_saved(kept) {
        <small class="warning">"Not saved. It goes when this page is closed."</small>
      }
    </div>
    <button
      class="small"
      aria-describedby="earlier-list-{row}"
      on.click={switching.bring_back(kept.list.text)}
    >
      "Bring back"
    </button>
    <button
      class="ghost small"
      aria-describedby="earlier-list-{row}"
      on.click={switching.forget(kept.list.text)}
    >
      "Forget"
    </button>
  </li>
}
