// Clouds, and the raindrops that they let fall.
import shading { Vec2, mix, modulo, vec2 }
import ./dials { Percent, dialed }
import ./dice { Dice }
import ./ground { Ground }
import ./land { tick }

const cloud_count = 4
const cloud_spacing: F32 = 170
pub const drop_velocity = vec2(22, 190)

pub data Cloud { at: Vec2, half_width: F32 }

// `gloom` follows the rain's dial at a cloud's pace, from 0 to 1.
pub type Weather { pub readonly gloom: F32, pub readonly drops: List<Vec2> = [], drift: F32 = 0 }

pub fn Weather.new(rain: Percent) -> Weather { Weather { gloom: dialed(rain, 0, 1) } }

// The clouds go round and round, and swell until they meet.
pub fn Weather.clouds(self) -> List<Cloud> {
  List.filled_by(cloud_count, cloud => Cloud {
    at: vec2(
      modulo(F32(cloud) * cloud_spacing + @drift + 30, cloud_count * cloud_spacing) - 100,
      19 + F32(cloud % 2) * 7,
    ),
    half_width: mix(22, 88, @gloom),
  })
}

// Returns the x of each drop that lands.
pub fn Weather.step(edit self, rain: Percent, ground: Ground, edit dice: Dice) -> List<F32> {
  @gloom = mix(@gloom, dialed(rain, 0, 1), 0.02)
  @drift = modulo(@drift + 6 * tick, cloud_count * cloud_spacing)
  for cloud in @clouds() {
    for _ in 0..land.whole(dialed(rain, 0, 2.2) + dice.roll()) {
      @drops.push(cloud.at + vec2(dice.between(-0.9, 0.9) * cloud.half_width, 0) + dice.jitter(2))
    }
  }

  for edit drop in @drops { drop += drop_velocity * tick }
  landed = @drops.filter(drop => drop.y >= ground.top_at(drop.x)).map(drop => drop.x)
  @drops.retain(drop => drop.y < ground.top_at(drop.x))
  landed
}
