// What the page says when a list has gone. An offer waits, and tells whether Undo was pressed.
import widgets/toasts

pub fn offer_replaced(is_saved: Bool) -> Bool {
  if is_saved {
    return await offer_undo("Your list was kept in Earlier lists.", :info)
  }

  await offer_undo(
    "Your list couldn't be saved, for lack of room. It's kept until this page is closed.",
    :warning,
  )
}

pub fn offer_cleared() -> Bool { await offer_undo("Your earlier dates are gone.", :info) }

pub fn say_no_longer_kept() { toasts.show("That list is no longer kept.", kind: :warning) }

fn offer_undo(notice: Str, kind: toasts.Kind) -> Bool {
  await toasts.show_with_button(notice, "Undo", kind: kind, duration: 20s)
}
