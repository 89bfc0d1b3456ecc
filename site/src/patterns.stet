// Patterns that the shaders share.
import shading { Vec2, fract, vec2, vec3 }

// Two numbers from 0.0 to 1.0 that look random, for each point of a whole-numbered grid.
pub fn scatter(point: Vec2) -> Vec2 {
  spread = (vec3(point.x, point.y, point.x) * vec3(0.1031, 0.103, 0.0973)).map(fract)
  mixed = spread + spread.dot(vec3(spread.y, spread.z, spread.x) + 33.33)
  vec2((mixed.x + mixed.y) * mixed.z, (mixed.x + mixed.z) * mixed.y).map(fract)
}
