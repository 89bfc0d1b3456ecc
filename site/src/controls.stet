// What the viewer has chosen and done, until the next frame passes it on to the world. It comes
// from the pointer, the ring and the toolbar.
import shading { Vec2 }
import ./rake { Rake }
import ./sea { Swell }
import ./sketch { Sketch }
import ./sketchbook
import ./undo
import ./world { World }

pub type Tool = rake(Rake) | stone

pub var tool = Tool.rake(:medium)
pub var swell = Swell.gentle
pub var has_artist = true
pub var shows_outline = false

pub fn choose_tool(chosen: Tool) { @tool = chosen }

pub fn choose_swell(chosen: Swell) { @swell = chosen }

pub fn toggle_artist() { @has_artist = not @has_artist }

pub fn toggle_outline() { @shows_outline = not @shows_outline }

// What the viewer has done since the last frame. Places run from (0, 0) to (1, 1) across the
// window.
pub type Input =
  | press(Vec2)
  | drag(Vec2)
  | release
  | undo
  | call_tide
  | call_storm
  | keep
  | rake_again(Sketch)

var inputs: List<Input> = []

pub fn send(take input: Input) { @inputs.push(input) }

// Passes all of that on to the world, in order.
pub fn apply(edit world: World, window: Vec2) {
  world.swell = @swell
  world.invite_artist(@has_artist)
  world.is_book_open = sketchbook.is_open
  if world.day.phase == :night { let_go(:keys) }
  camera = world.camera(window)
  for input in replace(edit @inputs, []) {
    match input {
      :press(at) => use_tool(edit world, camera.top_left + at * camera.size)
      :drag(to) => world.pull_rake(camera.top_left + to * camera.size)
      :release => world.lift_rake()
      :undo => undo.take_back(edit world)
      :call_tide => world.call_tide()
      :call_storm => world.call_storm()
      :keep => sketchbook.keep(world)
      :rake_again(sketch) => if world.rake_again(sketch) { sketchbook.close() }
    }
  }

  // Undo may have lifted it.
  if not world.is_rake_down() { let_go(:keys) }
}

fn use_tool(edit world: World, at: Vec2) {
  match @tool {
    :rake(rake) => world.lower_rake(rake, at)
    :stone => world.toggle_stone(at)
  }
}

// ## Who holds the rake

// There's one rake. The first finger down has it, and can take it from the keys.
pub type Holder = pointer(Int) | keys

pub var holder: Holder? = none

pub fn take_hold(who: Holder, at: Vec2) {
  if @holder is not none { return }
  @holder = who
  @inputs.push(:press(at))
}

pub fn pull(who: Holder, to: Vec2) {
  if @holder == who { @inputs.push(:drag(to)) }
}

pub fn let_go(who: Holder) {
  if @holder != who { return }
  @holder = none
  @inputs.push(:release)
}
