// The ring, which is the keyboard's pointer.
import shading { Vec2, saturate, vec2 }
import ./controls

const pixels_per_press = 10

var at: Vec2 = vec2(0.5, 0.5)
var is_shown = false

// Only the last key to go down repeats, so a diagonal needs to know of the others.
var held_arrows = Set<Text>()

fn way_of(key: Str) -> Vec2? {
  match key {
    "ArrowLeft" => vec2(-1, 0)
    "ArrowRight" => vec2(1, 0)
    "ArrowUp" => vec2(0, -1)
    "ArrowDown" => vec2(0, 1)
    else => none
  }
}

pub fn is_arrow(key: Str) -> Bool { way_of(key) is not none }

pub fn press_arrow(key: Str) {
  Window.focus("shore")
  @held_arrows.add(key)
  var way = Vec2.zero()
  for arrow in @held_arrows { way += way_of(arrow) else panic("only arrows are kept") }
  (width, height) = Window.size()
  window = vec2(F32(max(width, 1)), F32(max(height, 1)))
  @at = (@at + way.normalize_or_zero() * pixels_per_press / window).map(saturate)
  @is_shown = true
  controls.pull(:keys, @at)
}

pub fn release_key(event: KeyEvent) { _ = @held_arrows.swap_remove(event.key) }

// Lowers or lifts the rake at the ring, or a stone.
pub fn press_space(event: KeyEvent) {
  if event.repeat { return }
  @is_shown = true
  if controls.holder == :keys {
    controls.let_go(:keys)
  } else {
    controls.take_hold(:keys, @at)
    if controls.tool == :stone { controls.let_go(:keys) }
  }
}

pub fn put_away() {
  @is_shown = false
  @held_arrows.clear()
  controls.let_go(:keys)
}

pub view Ring() {
  if @is_shown {
    <div
      class="ring"
      class.down={controls.holder == :keys}
      style.left="{@at.x * 100}%"
      style.top="{@at.y * 100}%"
    ></div>
  }
}
