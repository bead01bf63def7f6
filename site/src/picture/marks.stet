// The marks that the viewer's tools leave on the map.
import shading { Rgb, Vec2, abs, black, saturate, sin, smoothstep, srgb, white }
import ../section { Cut }

// The slice has a dot of the same color at each end, in style.css.
const start_color = srgb(0xffc83c)
const end_color = srgb(0xc58cff)

const dash_color = srgb(0xf0f0f0)
const casing_color = srgb(0x081426)

// A dashed line with a dot at each end. Its pale dashes lie in a dark casing, so that one or the
// other stands out on any ground. `pixel` is a CSS pixel's width in cells.
pub fn with_cut(behind: Rgb, cut: Cut, place: Vec2, pixel: F32) -> Rgb {
  (span, offset) = ((cut.to - cut.from) / pixel, (place - cut.from) / pixel)
  along = saturate(offset.dot(span) / max(span.length_squared(), 1))
  distance = (offset - span * along).length()
  dashes = smoothstep(-0.4, 0, sin(along * span.length() * 0.6))
  lined = behind
    .mix(casing_color, smoothstep(2.4, 1.6, distance))
    .mix(dash_color, smoothstep(1.1, 0.6, distance) * dashes)
  with_dot(with_dot(lined, start_color, offset.length()), end_color, (offset - span).length())
}

// The ring that shows where a tool will act. One with no radius isn't drawn.
pub data Brush { at: Vec2 = Vec2.zero(), radius: F32 = 0 }

pub fn with_brush(behind: Rgb, brush: Brush, place: Vec2, pixel: F32) -> Rgb {
  distance = abs((place - brush.at).length() - brush.radius) / pixel
  behind.mix(white, smoothstep(1.4, 0.3, distance) * 0.8 * saturate(brush.radius))
}

fn with_dot(behind: Rgb, color: Rgb, distance: F32) -> Rgb {
  behind.mix(black, smoothstep(8, 5, distance) * 0.5).mix(color, smoothstep(5.5, 4.5, distance))
}
