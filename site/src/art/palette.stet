// The few pots of paint that everything shares, as CSS would write them.
import shading { Rgb, Rgba, rgb }

pub type Color = u32

pub const lacquer: Color = 0x170d12
pub const gold: Color = 0xffc94d
pub const old_gold: Color = 0xc98a24
pub const cream: Color = 0xfff3d6
pub const vermilion: Color = 0xe8341c
pub const crimson: Color = 0xa3122a
pub const amber: Color = 0xf79a1e
pub const timber: Color = 0xb4581c
pub const walnut: Color = 0x57230f
pub const emerald: Color = 0x0f8f5c
pub const pine: Color = 0x07503f
pub const turquoise: Color = 0x22b8b0
pub const cobalt: Color = 0x1f4fb8
pub const rose: Color = 0xff8fa3
pub const silver: Color = 0xdfeaf5

// A color as amounts of light. The cubic is close to sRGB's curve, and cheap enough for each pixel.
pub fn light_of(color: Color) -> Rgb {
  level = rgb(F32((color >> 16) & 255), F32((color >> 8) & 255), F32(color & 255)) / 255
  level * (level * (level * 0.305306 + 0.682171) + 0.012523)
}

// Goes from one color to another as `share` goes from 0 to 1.
pub fn blend(from: Color, to: Color, share: F32) -> Color {
  Rgba.from_bytes(from).mix(Rgba.from_bytes(to), share).to_bytes()
}

expect blend(0x204060, 0x6040a0, 0.25) == 0x304070
