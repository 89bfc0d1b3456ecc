// Stones, which break the waves. The water is weak behind one, so a drawing lasts longer there.
import shading { Vec2, random, saturate, smoothstep, vec2 }
import ./sand { Bed, Flow }

pub const most_stones = 12

// `rise` goes from 0.0 to 1.0 as a stone is set down, and back as it goes. `seed` gives its shape.
pub data Stone { at: Vec2, radius: F32, seed: F32, rise: F32 = 0, is_going: Bool = false }

// A cell that keeps only `openness` of its flow, from 0.0 to 1.0.
data Sheltered { cell: Size, openness: F64 } where 0 <= openness <= 1

pub type Stones { pub readonly all: List<Stone> = [], shelter: List<Sheltered> = [] }
  claim @shelter.is_empty() or @is_any_down()

pub spec fn Stones.is_any_down(self) -> Bool {
  any stone in @all { not stone.is_going }
}

pub fn Stones.new() -> Stones { Stones {} }

// Lifts the stone at a place, or else sets one down there. The oldest goes if there are too many.
pub fn Stones.toggle(edit self, at: Vec2, bed: Bed) {
  touched = @all.find_where(stone => not stone.is_going and (stone.at - at).length() < stone.radius)
  if touched is some(k) {
    @all[k].is_going = true
    @shelter = shelter_of(@all, bed)
  } else {
    @place(at, bed)
  }
}

pub fn Stones.place(edit self, at: Vec2, bed: Bed) {
  @set_down(at, random((at.x * 31 + at.y * 977).to_int_clamped()), bed)
}

pub fn Stones.set_down(edit self, at: Vec2, seed: F32, bed: Bed) {
  @all.push(Stone { at, radius: 9 + seed * 3, seed })
  if @all.count(stone => not stone.is_going) > most_stones
      and @all.find_where(stone => not stone.is_going) is some(oldest) {
    @all[oldest].is_going = true
  }

  @shelter = shelter_of(@all, bed)
}

pub fn Stones.clear(edit self) {
  for edit stone in @all { stone.is_going = true }
  @shelter.clear()
}

pub fn Stones.step(edit self, seconds: F32) {
  for edit stone in @all {
    stone.rise = saturate(stone.rise + seconds * if stone.is_going { -2 } else { 5 })
  }

  @all.retain(stone => stone.rise > 0 or not stone.is_going)
}

// No flow is stronger than it is in open water, or runs the other way.
pub spec fn is_no_stronger(flows: [Flow], open: [Flow]) -> Bool {
  flows.size == open.size
    and every cell, flow in flows { min(open[cell], 0) <= flow <= max(open[cell], 0) }
}

// Weakens the flows that are near a stone.
pub fn Stones.weaken(self, edit flows: [Flow]) {
  claim is_no_stronger(flows, old flows)
  claim if not @is_any_down() { flows == old flows }

  for spot in @shelter {
    flows[spot.cell] = Flow((F64(flows[spot.cell]) * spot.openness).to_int_clamped(-120, 120))
  }
}

// How much of the flow a stone lets through to a place. Its lee stretches toward the land.
pub fn Stone.openness(self, at: Vec2) -> F32 {
  away = (at - @at) / @radius
  smoothstep(0.35, 1, (away / vec2(4.2, if away.y > 0 { 8 } else { 2.4 })).length())
}

fn shelter_of(stones: [Stone], bed: Bed) -> List<Sheltered> {
  claim result.is_empty() or any stone in stones { not stone.is_going }

  var shelter = List<Sheltered>()
  for stone in stones.filter(stone => not stone.is_going) {
    for dy in -30..100 {
      for dx in -52..52 {
        place = stone.at.map(F32.round) + vec2(F32(dx), F32(dy))
        cell = bed.cell_at(place) else continue
        openness = stone.openness(place)
        if openness < 1 { shelter.push(Sheltered { cell, openness: F64(openness) }) }
      }
    }
  }

  shelter
}
