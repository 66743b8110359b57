// The lists that were replaced, to bring back or forget.
import ../dates/reading { first_line }
import ../shelf { OwnList }
import ../state/earlier
import ../state/source

pub view EarlierLists() {
  if not earlier.lists.is_empty() {
    <section class="earlier" aria-labelledby="earlier-lists">
      <h2 id="earlier-lists">"Earlier lists"</h2>
      <ul class="list" tabindex="-1">
        for row, kept in earlier.lists key kept.list.text {
          <EarlierList list={kept.list} is_saved={earlier.is_saved(kept)} row={row}/>
        }
      </ul>
    </section>
  }
}

view EarlierList(list: OwnList, is_saved: Bool, row: Int) {
  live title = first_line(list.text) else ""
  live event_count = source.read(list).events.size

  <li>
    <div id="earlier-list-{row}">
      <span>{@title}</span>
      <small>{@event_count.with_noun("event", "events")}</small>
      if not is_saved {
        <small class="warning">"Not saved. It goes when this page is closed."</small>
      }
    </div>
    <button
      class="small"
      aria-describedby="earlier-list-{row}"
      on.click={source.bring_back(list.text)}
    >
      "Bring back"
    </button>
    <button
      class="ghost small"
      aria-describedby="earlier-list-{row}"
      on.click={source.forget(list.text)}
    >
      "Forget"
    </button>
  </li>
}
