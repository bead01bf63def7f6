// Passes on islands that have really grown, as the sea is dragged over them.
import test_tabs { BrowserTab, css, wait }
import ./looking { open_world }
import ./rules/climate { Climate }
import ./world { World }

fn caption_and_mineral(tab: BrowserTab) -> List<Text> { tab.texts(css("h2, #counts, #taken")) }

test "a dry lagoon has no passes, and has them again once the sea is back" with test_tabs {
  set_time_limit(10m)
  tab = open_world()
  tab.click("Fast")
  wait(20s)
  tab.click("Pause")
  wait(1s)
  expect tab.texts(css("#year")) == ["Year 120,000"]
  expect caption_and_mineral(tab) == ["Barrier reef", "14 islets · 3 passes", "2,517"]

  tab.type("Sea level", "-100")
  wait(1s)
  expect caption_and_mineral(tab) == ["Stranded reef", "0 islets · 0 passes", "2,517"]

  tab.type("Sea level", "-1")
  wait(1s)
  expect tab.has_text(css("#counts"), "· 3 passes")
}

test "a stranded atoll has no passes, whether or not time runs" {
  set_time_limit(5m)
  var world = World(1), chart = Climate(:gentle)
  for _ in 0..3900 { world.step(chart) }
  atoll = world.census()
  expect (atoll.chapter, atoll.islets, atoll.passes) == (:atoll, 8, 5)
  expect (F64(world.seabed.budget.taken) * 3.6e-6).round() == 10_640.0

  chart.pull(3900, 3900, -100_000)
  world.settle_water(chart)
  expect world.census().passes == 0

  chart.pull(3900, 3901, -100_000)
  world.step(chart)
  expect world.census().passes == 0
}
