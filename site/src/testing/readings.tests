// Helpers that read what the page says.
import test_tabs { BrowserTab, css }

// The caption's year, chapter and counts, the sea's level, and the mineral taken from the sea.
pub data Figures { year: Text, chapter: Text, counts: Text, sea: Text, taken: Text }

pub fn figures(tab: BrowserTab) -> Figures {
  [year, chapter, counts, sea, taken] =
    tab.texts(css("#year, h2, #counts, #sea-level, #taken")) else panic("expected five figures")
  Figures { year, chapter, counts, sea, taken }
}

pub fn chapter_and_counts(tab: BrowserTab) -> List<Text> { tab.texts(css("h2, #counts")) }

// In millions of cubic meters.
pub data Mineral { taken: Int, reef: Int, rubble: Int, sand: Int, deep: Int }

pub fn mineral(tab: BrowserTab) -> Mineral {
  amounts = tab.texts(css(".budget b")).filter_map(figure => figure.replace(",", "").to_int())
  [taken, reef, rubble, sand, deep] = amounts else panic("expected five amounts")
  Mineral { taken, reef, rubble, sand, deep }
}

// The points of the sea's chart. The present is at an x of 70, and each unit to its right is 800
// years. A y of 39 is 0 m, and each meter is 0.64 higher.
pub fn curve(tab: BrowserTab) -> Text {
  tab.attribute(css("#sea-chart polyline"), "points") else panic("the chart has no curve")
}

// The tool, the pace and any forecast that are chosen.
pub fn lit_buttons(tab: BrowserTab) -> List<Text> { tab.texts(css("[aria-pressed=true]")) }

// The tools, paces and forecasts that can't be chosen.
pub fn unavailable_buttons(tab: BrowserTab) -> List<Text> {
  tab.texts(css("[aria-pressed]:disabled"))
}

pub fn stop_names(tab: BrowserTab) -> List<Text> {
  List.filled_by(tab.count(css(".stops button")), index => tab.name_of(css("#stop-{index}")))
}

// What the timeline says above its stops.
pub fn timeline_status(tab: BrowserTab) -> Text { tab.texts(css("#looking-back"))[0] }
