// Reads back what a screen shows, what a mail says and what's saved.
import test_tabs { BrowserTab, css }
import server/scenarios { stored_rows }

pub fn calls_listed(tab: BrowserTab) -> List<Text> { tab.texts(css("ol .person strong")) }

pub fn gaps_listed(tab: BrowserTab) -> List<Text> {
  tab.texts(css(".gaps li"))
    .map(text => Text(text.strip_suffix(" Fill this gap") else panic("it can't be filled")))
}

pub fn warnings(tab: BrowserTab) -> List<Text> { tab.texts(css("dialog .warning")) }

pub fn gaps_in(mail: Str) -> List<Text> {
  mail.lines().filter_map(line => line.strip_prefix("- ").map(it => Text(it)))
}

// This leaves out the libraries' own tables.
pub fn own_rows() -> List<Text> {
  stored_rows().filter(row => not row.table.starts_with("kit_")).map(row => row.value)
}
