// What page tests do in a tab, and read back from it.
import test_tabs { BrowserTab, css, open_tab }

pub fn opened_with(dates: Str) -> BrowserTab {
  tab = open_tab("/")
  tab.paste("Dates", dates)
  tab
}

pub fn paste_outside(tab: BrowserTab, text: Str) { tab.paste(css("h1"), text) }

pub fn choose_day(tab: BrowserTab, field: Str, day: Str) {
  tab.type(field, day)
  tab.press("enter")
}

fn only_text(tab: BrowserTab, selector: Str) -> Text {
  [text] = tab.texts(css(selector)) else panic("the page has one {selector}")
  text
}

// The count of events, under the field.
pub fn tally(tab: BrowserTab) -> Text { only_text(tab, ".tally") }

pub fn pitch(tab: BrowserTab) -> Text { only_text(tab, ".pitch") }

// The dates at the stairway's two ends.
pub fn ends(tab: BrowserTab) -> List<Text> { tab.texts(css(".dates text")) }

pub fn gap_and_span(tab: BrowserTab) -> List<Text> { tab.texts(css(".figures strong")) }

// The buttons that offer a coarser unit.
pub fn offers(tab: BrowserTab) -> List<Text> { tab.texts(css(".offer")) }

// The first line and the count of each earlier list, from the top.
pub fn earlier_lists(tab: BrowserTab) -> List<Text> { tab.texts(css(".earlier li > div")) }

pub fn years_kept(tab: BrowserTab) -> Text {
  earlier_lists(tab).map(it => it.first_bytes(4)).join(" ")
}

pub fn is_stored(tab: BrowserTab, text: Str) -> Bool {
  tab.stored_keys(:local).any(key => tab.stored(:local, key)?.contains(text) == true)
}
