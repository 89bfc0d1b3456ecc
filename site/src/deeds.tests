// What a viewer can do to a world, for the tests that generate it. A test whose model doesn't
// follow every deed narrows the type, and says why.
import shading { Vec2, vec2 }
import ./rake { Rake }
import ./sea { Swell }
import ./shores { rake_line }
import ./world { World }

type Spot = Int where 0 <= it < 12
type Row = Int where 0 <= it < 60

// `cross` is a whole stroke, from a row on the shore's left side to one on its right.
pub type Deed =
  | press(Rake, Spot, Spot)
  | drag(Spot, Spot)
  | release
  | cross(Rake, Row, Row)
  | undo
  | stone(Spot, Spot)
  | waves(Swell)
  | artist(Bool)
  | tide
  | storm

// These reach past each side of a shore of 80 by 80.
fn place_of(x: Spot, y: Spot) -> Vec2 { vec2(F32(x), F32(y)) * 9 - 9 }

// No time passes. It fails if Undo is refused.
pub fn do_deed(edit world: World, deed: Deed) {
  match deed {
    :press(rake, x, y) => world.lower_rake(rake, place_of(x, y))
    :drag(x, y) => world.pull_rake(place_of(x, y))
    :release => world.lift_rake()
    :cross(rake, from, to) =>
      rake_line(edit world, rake, vec2(0, F32(from)), vec2(F32(world.bed.columns - 1), F32(to)))
    :undo => world.undo()
    :stone(x, y) => world.toggle_stone(place_of(x, y))
    :waves(swell) => world.swell = swell
    :artist(is_invited) => world.invite_artist(is_invited)
    :tide => world.call_tide()
    :storm => world.call_storm()
  }
}
