// A mouse, a finger or a pen on the shore.
import shading { Vec2, vec2 }
import ./controls
import ./ring
import ./zoom

pub fn press(event: PointerEvent) {
  if event.button != 0 or (zoom.is_zoomed and (event.touch or event.pen)) { return }
  ring.put_away()
  controls.take_hold(:pointer(event.id), place_of(event))
}

pub fn drag(event: PointerEvent) { controls.pull(:pointer(event.id), place_of(event)) }

pub fn release(event: PointerEvent) { controls.let_go(:pointer(event.id)) }

fn place_of(event: PointerEvent) -> Vec2 {
  vec2(F32(event.x / max(event.width, 1.0)), F32(event.y / max(event.height, 1.0)))
}
