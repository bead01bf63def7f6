// Helpers that read what the page says.
import test_tabs { BrowserTab, css }

// The year, the chapter, the counts, the sea and the mineral.
pub fn figures(tab: BrowserTab) -> List<Text> {
  tab.texts(css("#year, h2, #counts, #sea-level, #taken"))
}

pub fn stop_names(tab: BrowserTab) -> List<Text> {
  List.filled_by(tab.count(css(".stops button")), index => tab.name_of(css("#stop-{index}")))
}

pub fn status(tab: BrowserTab) -> Text { tab.texts(css("#looking-back"))[0] }
