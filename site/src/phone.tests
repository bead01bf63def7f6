// The map's opening view on an upright phone.
import shading { Vec2, vec2 }
import test_tabs { BoundingBox, BrowserTab, css, wait }
import ./grid
import ./picture/viewpoint { Viewpoint }
import ./rules/climate { Climate }
import ./section { Cut }
import ./testing/controls { open_world }
import ./testing/pictures { is_line_plain, look, purple_dot, yellow_dot }
import ./world { World }

with test_tabs

// The point of the map at which the opening view has a place.
fn point_of(map: BoundingBox, place: Vec2) -> (F64, F64) {
  camera = Viewpoint {}.camera(vec2(F32(map.width), F32(map.height)))
  share = (place - camera.top_left) / camera.size
  (F64(share.x) * map.width, F64(share.y) * map.height)
}

// Those of some places that are off the map or under one of its parts, or within a dot's width of
// that.
fn hidden(tab: BrowserTab, places: [Vec2], parts: Str) -> List<Vec2> {
  (map, covers) = (tab.bounding_box(css("#map")), tab.bounding_boxes(css(parts)))
  places.filter(place => {
    (x, y) = point_of(map, place)
    dot = BoundingBox { x: map.x + x - 6.0, y: map.y + y - 6.0, width: 12.0, height: 12.0 }
    not (6.0 <= x <= map.width - 6.0 and 6.0 <= y <= map.height - 6.0)
      or covers.any(cover => cover.overlaps(dot))
  })
}

// The land and the shallows of the first island at year 120,000.
fn barrier_reef() -> List<Vec2> {
  chart = Climate(:gentle)
  var world = World(1), places = List<Vec2>()
  for _ in 0..1200 { world.step(chart) }
  grid.each_cell(cell => {
    if world.sea.depths[cell] < 20 { places.push(grid.place_of(cell)) }
  })

  places
}

const ends = [Cut {}.from, Cut {}.to]
const tools = ".tools > *, .zoom button"

test "the whole rim and both ends of the slice's line are in view, and clear of the tools" {
  set_time_limit(40m)
  reef = barrier_reef()
  tab = open_world()
  tab.click("Fast")
  wait(20s)
  tab.click("Pause")
  tab.click("Dig")  // It has the longest hint.
  for (width, height) in [(360, 640), (375, 667), (390, 664), (412, 915), (430, 932), (390, 844)] {
    tab.resize(width, height)
    expect hidden(tab, reef + ends, tools) == []
  }

  expect tab.texts(css("#year")) == ["Year 120,000"] and hidden(tab, reef + ends, ".caption") == []
  tab.type("Sea level", "-100")
  look(tab)
  map = tab.bounding_box(css("#map"))
  (start, end) = (point_of(map, ends[0]), point_of(map, ends[1]))
  expect tab.color_at(css("#map"), start.0, start.1) == yellow_dot
  expect tab.color_at(css("#map"), end.0, end.1) == purple_dot
  expect is_line_plain(tab, start, end)
}
