// Helpers that look at the map's and the slice's pixels.
import test_tabs { BrowserTab, TestColor, css, wait }
import ./gestures { map_pixel }

// Drawing is slow in software, so it's only turned on for the frames that a test looks at.
pub fn look(tab: BrowserTab) {
  wait(300ms)
  tab.set_gpu_drawing(true)
  wait(200ms)
  tab.set_gpu_drawing(false)
}

pub type Hue =
  | ocean
  | lagoon
  | shallows
  | foam
  | green
  | coral
  | sand
  | sky
  | basalt
  | lava
  | streak

pub fn is_hue(color: TestColor, hue: Hue) -> Bool {
  (r, g, b) = (color.r, color.g, color.b)
  match hue {
    :ocean => r < 60 and g < 100 and b > g + 25
    :lagoon => r < 60 and 100 <= g < 170 and b > 140
    :shallows => r < 150 and g > 185 and b > 170
    :foam => r > 205 and b >= r and b >= g - 3
    :green => g > r + 10 and g > b + 25
    :coral => r > 150 and r > g + 30 and b > 70
    :sand => r > 225 and g > 210 and b < r - 15
    :sky => 100 < r < g < b and b > 220
    :streak => 80 < r < g < b
    :lava => r == 255 and b < 130
    :basalt => g < r < 120 and b < 110
  }
}

// The dots at the start and the end of the slice's line.
pub const yellow_dot = TestColor { r: 255, g: 200, b: 60, a: 255 }
pub const purple_dot = TestColor { r: 197, g: 140, b: 255, a: 255 }

// A line of a canvas's pixels.
pub data Line { tab: BrowserTab, canvas: Text, from: (F64, F64), to: (F64, F64) }

pub fn map_color(tab: BrowserTab, place: (Int, Int)) -> TestColor {
  (x, y) = map_pixel(tab, place)
  tab.color_at(css("#map"), x, y)
}

pub fn across_map(tab: BrowserTab, from: (Int, Int), to: (Int, Int)) -> Line {
  Line { tab, canvas: css("#map"), from: map_pixel(tab, from), to: map_pixel(tab, to) }
}

// From the slice's top to its bottom, this share of the way along it.
pub fn down_slice(tab: BrowserTab, along: F64) -> Line {
  box = tab.bounding_box(css("#slice"))
  x = box.width * along
  Line { tab, canvas: css("#slice"), from: (x, 1.0), to: (x, box.height - 2.0) }
}

fn Line.pixels(self) -> List<(F64, F64)> {
  (across, down) = (@to.0 - @from.0, @to.1 - @from.1)
  steps = max(across.abs(), down.abs()).to_int_clamped(1, 1000)
  List
    .filled_by(steps + 1, step => F64(step) / F64(steps))
    .map(share => (@from.0 + across * share, @from.1 + down * share))
}

// Walks the line, and returns those of the hues that it didn't meet in this order.
pub fn Line.lacks(self, hues: [Hue]) -> List<Hue> {
  var met = 0
  for (x, y) in @pixels() {
    if met < hues.size and is_hue(@tab.color_at(@canvas, x, y), hues[met]) { met += 1 }
  }

  hues[met..]
}

pub fn Line.brightness(self) -> Int { @pixels().sum(((x, y)) => @tab.color_at(@canvas, x, y).g) }

// Whether each dash's length of a level cut, between the dots at these points, has both a dark part
// and a pale one.
pub fn is_line_plain(tab: BrowserTab, start: (F64, F64), end: (F64, F64)) -> Bool {
  (from, to, y) = (start.0 + 9.0, end.0 - 9.0, start.1)
  greens = List.filled_by(
    (to - from).to_int_clamped(1, 1000),
    k => tab.color_at(css("#map"), from + F64(k), y).g,
  )
  every k in 12..greens.size {
    greens[k - 12..k].any(green => green < 60) and greens[k - 12..k].any(green => green > 200)
  }
}
