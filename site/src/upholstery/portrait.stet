// Paints the upholstered sofa as it's seen from in front and a little above.
import ./fabric { Fabric }
import ./stuffing { Stuffing, leg_height, stuff }

pub const width = 1040
pub const height = 540

// Every sofa is drawn to one scale, so that a bigger one looks bigger.
const pixels_per_cm = 2.9
const floor_line = 375.0
const tilt = 0.56
const swivel = 0.16

const rise_per_depth = tilt.sin() * pixels_per_cm
const rise_per_height = tilt.cos() * pixels_per_cm
const swivel_sin = swivel.sin()
const swivel_cos = swivel.cos()

type Picture { pixels: List<u8> = List.filled(width * height * 4, u8(0)) }

// Nearer things are painted first, so a pixel that's solid stays as it is.
fn Picture.paint(edit self, column: Int, line: Int, color: [F64; 3], opacity: F64 = 1.0) {
  at = (line * width + column) * 4
  if not (0 <= column < width and 0 <= line < height) or @pixels[at + 3] == 255 { return }
  for channel in 0..3 {
    @pixels[at + channel] = u8(color[channel].to_int_clamped(0, 255))
  }

  @pixels[at + 3] = u8((opacity * 255.0).to_int_clamped(0, 255))
}

// Returns each pixel's red, green, blue and opacity.
export fn portrait(cells: List<Bool>, fabric: Fabric) -> List<u8> {
  var picture = Picture {}
  if stuff(cells) is some(sofa) {
    dye = fabric.channels()
    for column in 0..width { picture.paint_column(sofa, dye, column) }
    for (x, y) in sofa.legs() { picture.paint_leg(x - sofa.middle().0, y - sofa.middle().1) }
  }

  picture.pixels
}

// The line of the picture for a point that's this far beyond the sofa's middle, and this high.
fn line_of(depth: F64, altitude: F64) -> Int {
  (floor_line - depth * rise_per_depth - altitude * rise_per_height).to_int_clamped(-1, height)
}

// Walks away from the viewer, and paints whatever rises above all that was nearer.
fn Picture.paint_column(edit self, sofa: Stuffing, dye: [F64], column: Int) {
  sideways = F64(column - width / 2) / pixels_per_cm
  var skyline = height
  for step in -600..600 {
    depth = F64(step) / 6.0
    x = sofa.middle().0 + sideways * swivel_cos - depth * swivel_sin
    y = sofa.middle().1 - sideways * swivel_sin - depth * swivel_cos
    inset = sofa.inset(x, y)
    shadow = ((inset + 14.0) / 24.0).clamp(0.0, 1.0)
    if shadow > 0.0 {
      @paint(column, line_of(depth, 0.0), [40.0, 24.0, 12.0], opacity: 0.55 * shadow * shadow)
    }

    if inset <= 0.0 { continue }

    altitude = sofa.height(x, y)
    top = line_of(depth, altitude)
    if top >= skyline { continue }
    color = velvet(sofa, dye, x, y, altitude)
    hem = line_of(depth, leg_height)
    for line in top..min(skyline, hem) {
      light = min(1.0, 0.72 + F64(hem - line) / 200.0) * grain(column, line)
      @paint(column, line, [color[0] * light, color[1] * light, color[2] * light])
    }

    skyline = top
  }
}

// The light comes from above the viewer's left shoulder, and velvet also shines where it turns
// away.
fn velvet(sofa: Stuffing, dye: [F64], x: F64, y: F64, altitude: F64) -> [F64; 3] {
  slope_x = (sofa.height(x + 0.2, y) - sofa.height(x - 0.2, y)) / 0.4
  slope_y = (sofa.height(x, y + 0.2) - sofa.height(x, y - 0.2)) / 0.4
  steepness = (slope_x * slope_x + slope_y * slope_y + 1.0).sqrt()
  toward_lamp = max(0.0, (0.5 * slope_x - 0.4 * slope_y + 0.77) / steepness)
  toward_eye = max(0.0, (-0.87 * slope_y + 0.48) / steepness)
  openness = sofa.openness(x, y, altitude)
  light = (0.45 + 0.85 * toward_lamp) * openness
  sheen = 60.0 * (1.0 - toward_eye).powi(2) * toward_lamp * openness
  [dye[0] * light + sheen, dye[1] * light + sheen, dye[2] * light + sheen]
}

fn grain(column: Int, line: Int) -> F64 {
  seed = column * 7919 + line * 104_729
  0.975 + F64(seed * seed % 1009) / 20_000.0
}

// The leg stands at this offset from the sofa's middle.
fn Picture.paint_leg(edit self, x: F64, y: F64) {
  middle =
    width / 2 + ((x * swivel_cos - y * swivel_sin) * pixels_per_cm).to_int_clamped(-width, width)
  depth = -x * swivel_sin - y * swivel_cos
  foot = line_of(depth, 0.0)
  for line in line_of(depth, leg_height)..=foot {
    radius = 4 + (foot - line) / 7
    for offset in -radius..=radius {
      light = 1.0 - 0.4 * F64(offset) / F64(radius)
      @paint(middle + offset, line, [112.0 * light, 70.0 * light, 36.0 * light])
    }
  }
}
