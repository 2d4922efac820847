// What the page tests have in common. They start from the sample rack, on March 1, 2027.
import test_tabs { BrowserTab, css }

pub fn slots_shown(tab: BrowserTab) -> List<Text> { tab.texts(css(".ledger tbody .slot")) }

pub fn row_text(tab: BrowserTab, slot: Str) -> Text {
  tab.texts(css(".ledger tbody tr")).first_where(text => text.starts_with(slot)) else ""
}
