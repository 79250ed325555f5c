// The cutaway of the ground. Its grains become a small texture, which the shaders enlarge smoothly.
import gpu
import graphics { Frame, Texture }
import shading {
  Rgb, Rgba, Vec2, abs, direction, floor, fract, noise, saturate, sin, smoothstep, transparent,
  vec2,
}
import ../rules/grain { Grain }
import ../sim/ground { Ground }
import ../sim/land { height, width }
import ./ornament { coverage, from_vine, gilt }
import ./palette { light_of }

// In the map, red is needles, green is loam, blue is clay and alpha is wetness. A tunnel has alpha
// alone, and the open air has nothing.
pub fn map_of(ground: Ground, edit frame: Frame) -> Texture {
  texels = gpu.Buffer.of(texels_of(ground))
  sharp = frame.render_to_texture(width, height, transparent, (edit pass) => {
    pass.fill_with_alpha(
      :replace,
      pixel => Rgba.from_bytes(texels.items()[pixel.row() * width + pixel.column()]),
    )
  })

  // Blending each cell with its neighbors rounds off the corners of the grid.
  frame.render_to_texture(width, height, transparent, (edit pass) => {
    pass.fill_with_alpha(:replace, pixel => blurred(sharp, pixel.position_2d(), 0.4))
  })
}

const tunnel_texel: u32 = 0xff00_0000

fn texels_of(ground: Ground) -> List<u32> {
  var texels = List.filled(width * height, u32(0))
  for x in 0..width {
    for y in land.whole(ground.surface_at(F32(x)).y)..height {
      cell = land.cell_of(x, y)
      texels[cell] = if ground.earth.cells[cell] is some(grain) {
        texel_of(grain)
      } else {
        tunnel_texel
      }
    }
  }

  texels
}

fn texel_of(grain: Grain) -> u32 {
  soil: u32 = match grain.soil {
    :needles => 0x0000ff
    :loam => 0x00ff00
    :clay => 0xff0000
  }

  soil | (u32(grain.wetness * 5 / 2) << 24)
}

fn look_up(map: Texture, at: Vec2) -> Rgba { map.sample(at / vec2(width, height)) }

fn blurred(map: Texture, at: Vec2, reach: F32) -> Rgba {
  above = look_up(map, at + vec2(-reach, -reach)) + look_up(map, at + vec2(reach, -reach))
  below = look_up(map, at + vec2(-reach, reach)) + look_up(map, at + vec2(reach, reach))
  (above + below) / 4
}

fn solidity(texel: Rgba) -> F32 { texel.r + texel.g + texel.b }

// This is 1 in earth or a tunnel, and fades to 0 at the surface.
pub fn underground_at(map: Texture, at: Vec2) -> F32 {
  texel = look_up(map, at)
  smoothstep(0.8, 1, solidity(texel) + texel.a * (1 - solidity(texel) * 0.5))
}

// The back wall of the tunnels, which goes behind the worms' wallpaper.
pub fn hollow_at(map: Texture, at: Vec2) -> Rgba {
  wall = light_of(0x8a4a22).mix(light_of(0x3a1020), smoothstep(152, 180, at.y))
  shade = 1 - solidity(blurred(map, at - vec2(0, 0.8), 1)) * 0.8
  (wall * shade).with_alpha(underground_at(map, at))
}

pub fn color_at(map: Texture, at: Vec2, pixel: F32, time: F32) -> Rgba {
  texel = look_up(map, at)
  solid = solidity(texel)
  if solid < 0.2 { return transparent }

  // Cubing the shares lets the commonest soil win, so that the layers don't blend into mud.
  (needles, loam, clay) = (texel.r.powi(3), texel.g.powi(3), texel.b.powi(3))
  crumb = noise(at * 0.9)
  damp = smoothstep(0.2, 0.8, texel.a / solid + (crumb - 0.5) * 0.4)
  mixed = (
    needles_at(at, damp) * needles + loam_at(at, pixel, time, damp) * loam
      + clay_at(at, pixel, time, damp) * clay
  ) / (needles + loam + clay)

  rim = smoothstep(0.72, 0.55, solid)
  seam = smoothstep(0.36, 0.5, min(texel.g, texel.b))
  color = (mixed * (0.86 + crumb * 0.28)).mix(gilt(at, time), max(rim * 0.85, seam * 0.7))
  color.with_alpha(coverage(0.45 - solid, pixel * 0.5))
}

// Each small patch of needles lies in its own direction.
fn needles_at(at: Vec2, damp: F32) -> Rgb {
  lie = direction(noise((at / 2.5).map(floor) * 7.3) * 9)
  green = light_of(0x6f9422).mix(light_of(0x0b6e3c), damp)
  green.mix(light_of(0xe6c84a), smoothstep(0.3, 0.9, sin(at.dot(lie) * 5)) * (0.8 - damp * 0.4))
}

// Loam is black lacquer, sown with small gold seeds.
fn loam_at(at: Vec2, pixel: F32, time: F32, damp: F32) -> Rgb {
  plot = at.rotate(direction(0.6)) / 4.5
  size = noise(plot.map(floor) * 5.7) * 0.7 - 0.2
  seed = coverage((plot.map(fract) - 0.5).length() * 4.5 - size, pixel)
  light_of(0x42262a).mix(light_of(palette.lacquer), damp).mix(gilt(at, time), seed * 0.7)
}

// Clay is red lacquer that darkens with depth, and has gold vines running through it.
fn clay_at(at: Vec2, pixel: F32, time: F32, damp: F32) -> Rgb {
  level = at.y + sin(at.x * 0.022) * 7 + sin(at.x * 0.05 + 1) * 2
  red = light_of(0xe23a18).mix(light_of(0x7c0c22), saturate((level - 160) / 80))
  row = (fract(level / 24) - 0.5) * 24
  vine = coverage(from_vine(vec2(at.x + floor(level / 24) * 9, row) / 17) * 17 - 0.22, pixel)
  light_of(0xf46f38).mix(red, damp).mix(gilt(at, time), vine * 0.3)
}
