// A world that's run in the test beside the page's. It tells a test what the page should say and
// where on the map things are, so the tests that use it survive retuning. Many others do pin the
// first island's figures and places.
import test_tabs { BrowserTab, css, wait }
import ../rules/climate { Climate }
import ../world { World }
import ./controls { open_world }
import ./readings { mineral }

// On Fast, this many centuries pass in a second.
const pace = 60

pub data Twin { world: World, chart: Climate }

// A new volcano starts both from a known moment.
pub fn open_with_twin() -> (BrowserTab, Twin) {
  tab = open_world()
  tab.click("Fast")
  tab.click("New volcano")
  (tab, Twin { world: World(2), chart: Climate(:gentle) })
}

// Lets a second pass for both.
pub fn Twin.live_a_second(edit self) {
  wait(1s)
  for _ in 0..pace { @world.step(@chart) }
}

// Pauses the page, and lets the water come to rest in both.
pub fn Twin.pause(edit self, tab: BrowserTab) {
  tab.click("Pause")
  wait(1s)
  @world.settle_water(@chart)
}

// Expects the page to give the twin's year, chapter, counts, sea level and mineral.
pub fn Twin.expect_on(self, tab: BrowserTab) {
  (century, census, budget) = (@world.century(), @world.census(), @world.seabed.budget)
  counts =
    "{census.islets.with_noun("islet", "islets")} · {census.passes.with_noun("pass", "passes")}"
  level = (F64(@chart.levels[century]) / 1000.0).round().to_int_clamped()
  expect tab.texts(css("#year, h2, #counts, #sea-level"))
    == ["Year {(century * 100).with_commas()}", census.chapter.title, counts, "{level} m"]

  // A cell is 3,600 square meters, and the page rounds each figure by less than one.
  shown = mineral(tab)
  for (figure, amount) in [
    (shown.taken, budget.taken), (shown.reef, budget.reef), (shown.rubble, budget.rubble),
    (shown.sand, budget.sand), (shown.deep, budget.deep),
  ] {
    expect (F64(figure) - F64(amount) * 3.6e-6).abs() < 1.0
  }
}
