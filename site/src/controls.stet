// What the viewer has chosen and done, and the buttons and keys for it.
import browser
import icons { Icon }
import shading { Vec2, saturate, vec2 }
import widgets/shortcuts { Command, Keys }
import ./forks
import ./notices
import ./rake { Rake }
import ./sea { Swell }
import ./sketch { Sketch }
import ./sketchbook
import ./world { CantUndo, World }

type Tool = rake(Rake) | stone

var tool = Tool.rake(:medium)
var swell = Swell.gentle
var has_artist = true
pub var shows_outline = false

// What the viewer has done since the last frame. Places run from (0, 0) to (1, 1) across the
// window.
type Input =
  | press(Vec2)
  | drag(Vec2)
  | release
  | undo
  | call_tide
  | call_storm
  | keep
  | rake_again(Sketch)

var inputs: List<Input> = []

// Passes all of that on to the world, in order.
pub fn apply(edit world: World, window: Vec2) {
  world.swell = @swell
  world.invite_artist(@has_artist)
  world.is_book_open = sketchbook.is_open
  if world.day.phase == :night { let_go(:keys) }
  camera = world.camera(window)
  for input in replace(edit @inputs, []) {
    match input {
      :press(at) => use_tool(edit world, camera.top_left + at * camera.size)
      :drag(to) => world.pull_rake(camera.top_left + to * camera.size)
      :release => world.lift_rake()
      :undo => undo(edit world)
      :call_tide => world.call_tide()
      :call_storm => world.call_storm()
      :keep => sketchbook.keep(world)
      :rake_again(sketch) => if world.rake_again(sketch) { sketchbook.close() }
    }
  }

  // Undo may have lifted it.
  if not world.is_rake_down() { let_go(:keys) }
}

table why_not_undone(reason: CantUndo) -> Text {
  :sea_is_in    => "Undo only works at low tide"
  :no_stroke    => "you have no stroke from this low tide"
  :too_far_back => "Undo only reaches your last {forks.most_strokes} strokes"
}

fn undo(edit world: World) {
  // Undo never changes what's in the sketchbook, since every change to that is saved first.
  claim never uses Storage

  world.undo() catch reason {
    notices.show("Nothing taken back: {why_not_undone(reason)}.")
  }
}

pub fn rake_again(take sketch: Sketch) { @inputs.push(:rake_again(sketch)) }

fn use_tool(edit world: World, at: Vec2) {
  match @tool {
    :rake(rake) => world.lower_rake(rake, at)
    :stone => world.toggle_stone(at)
  }
}

// ## The pointer

// There's one rake. The first finger down has it, and can take it from the keys.
type Holder = pointer(Int) | keys

var holder: Holder? = none

fn take_hold(who: Holder, at: Vec2) {
  if @holder is not none { return }
  @holder = who
  @inputs.push(:press(at))
}

fn pull(who: Holder, to: Vec2) {
  if @holder == who { @inputs.push(:drag(to)) }
}

fn let_go(who: Holder) {
  if @holder != who { return }
  @holder = none
  @inputs.push(:release)
}

// The style sheet forbids a pinch, but a browser can be set to zoom anyway. Then a finger or a pen
// is left to the browser, so that it can bring the buttons back.
pub var is_zoomed = false

task follow_zoom {
  shown = window.visual_viewport else return
  loop {
    @is_zoomed = shown.width < F64(document.document_element.client_width - 1)
    _ = await shown.next_resize()
  }
}

pub fn press(event: PointerEvent) {
  if event.button != 0 or (@is_zoomed and (event.touch or event.pen)) { return }
  put_ring_away()
  take_hold(:pointer(event.id), place_of(event))
}

pub fn drag(event: PointerEvent) { pull(:pointer(event.id), place_of(event)) }

pub fn release(event: PointerEvent) { let_go(:pointer(event.id)) }

fn place_of(event: PointerEvent) -> Vec2 {
  vec2(F32(event.x / max(event.width, 1.0)), F32(event.y / max(event.height, 1.0)))
}

// ## The ring, which is the keyboard's pointer

const pixels_per_press = 10

var ring: Vec2 = vec2(0.5, 0.5)
var shows_ring = false

// Only the last key to go down repeats, so a diagonal needs to know of the others.
var held_arrows = Set<Text>()

fn way_of(key: Str) -> Vec2? {
  match key {
    "ArrowLeft" => vec2(-1, 0)
    "ArrowRight" => vec2(1, 0)
    "ArrowUp" => vec2(0, -1)
    "ArrowDown" => vec2(0, 1)
    else => none
  }
}

fn press_arrow(key: Str) {
  Window.focus("shore")
  @held_arrows.add(key)
  var way = Vec2.zero()
  for arrow in @held_arrows { way += way_of(arrow) else panic("only arrows are kept") }
  (width, height) = Window.size()
  window = vec2(F32(max(width, 1)), F32(max(height, 1)))
  @ring = (@ring + way.normalize_or_zero() * pixels_per_press / window).map(saturate)
  @shows_ring = true
  pull(:keys, @ring)
}

pub fn release_key(event: KeyEvent) { _ = @held_arrows.swap_remove(event.key) }

// Lowers or lifts the rake at the ring, or a stone.
pub fn press_space(event: KeyEvent) {
  if event.repeat { return }
  @shows_ring = true
  if @holder == :keys {
    let_go(:keys)
  } else {
    take_hold(:keys, @ring)
    if @tool == :stone { let_go(:keys) }
  }
}

pub fn put_ring_away() {
  @shows_ring = false
  @held_arrows.clear()
  let_go(:keys)
}

pub view Ring() {
  if @shows_ring {
    <div
      class="ring"
      class.down={@holder == :keys}
      style.left="{@ring.x * 100}%"
      style.top="{@ring.y * 100}%"
    ></div>
  }
}

// ## Buttons and keys

table Choice  | label: Str        | keys: Keys | tip: Str {
  fine_rake   | "Fine rake"       | "1"        | "Four close tines, which suit calm waves"
  medium_rake | "Medium rake"     | "2"        | "Two tines, which suit gentle waves"
  broad_hoe   | "Broad hoe"       | "3"        | "One wide furrow, which suits lively waves"
  stone       | "Stone"           | "4"        | "Set down a stone to shelter the sand behind it, or lift one"
  undo        | "Undo"            | "u"        | "Take back your latest stroke, at low tide"
  artist      | "Artist"          | "a"        | "Without the artist, the sea waits until you call it"
  calm        | "Calm"            | "c"        | "Fine ripples. Too weak to move black grains"
  gentle      | "Gentle"          | "g"        | "Middling ripples"
  lively      | "Lively"          | "l"        | "Broad ripples, made quickly"
  outline     | "Outline"         | "o"        | "Show the lines that were raked: gold if they survive, blue if not, white if they wait for the tide"
  tide        | "Call the tide"   | "t"        | "Bring the tide in now"
  storm       | "Smooth the sand" | "s"        | "Bring on the night's storm, and a new day"
  keep        | "Keep"            | "k"        | "Save today's drawing in the sketchbook"
  book        | "Sketchbook"      | "b"        | "See the drawings that you've kept, and try them under other waves"
}

fn choose(choice: Choice) {
  match choice {
    :fine_rake => @tool = :rake(:fine)
    :medium_rake => @tool = :rake(:medium)
    :broad_hoe => @tool = :rake(:broad)
    :stone => @tool = :stone
    :undo => if not sketchbook.is_open { @inputs.push(:undo) }
    :artist => @has_artist = not @has_artist
    :calm => @swell = :calm
    :gentle => @swell = :gentle
    :lively => @swell = :lively
    :outline => @shows_outline = not @shows_outline
    :tide => @inputs.push(:call_tide)
    :storm => @inputs.push(:call_storm)
    :keep => @inputs.push(:keep)
    :book => {
      if @holder is some(holder) { let_go(holder) }
      sketchbook.toggle()
    }
  }
}

var listener = shortcuts.Listener()

pub fn press_key(event: KeyEvent) {
  if way_of(event.key) is not none and not (event.alt or event.ctrl or event.meta) {
    event.prevent_default()
    press_arrow(event.key)
    return
  }

  press_shortcut(event, Choice.all)
}

// The sea isn't called from inside the book, and there the arrows scroll.
pub fn press_key_in_book(event: KeyEvent) {
  press_shortcut(event, Choice.all.filter(choice => choice is not :tide | :storm))
}

fn press_shortcut(event: KeyEvent, choices: [Choice]) {
  var commands =
    choices.map(choice => Command { id: choice, label: choice.label, keys: choice.keys })
  commands.push(Command { id: Choice.undo, label: Choice.undo.label, keys: "mod+z" })
  if @listener.press(event, commands) is some(choice) and not event.repeat { choose(choice) }
}

pub view Toolbar(is_low_tide: Bool) {
  <div class="bar bottom">
    <div class="cluster">
      <div class="panel" role="group" aria-label="Tools">
        <Button choice={:fine_rake} is_on={@tool == :rake(:fine)}>
          <Icon name={icons.tally_4}/>
        </Button>
        <Button choice={:medium_rake} is_on={@tool == :rake(:medium)}>
          <Icon name={icons.tally_2}/>
        </Button>
        <Button choice={:broad_hoe} is_on={@tool == :rake(:broad)}>
          <Icon name={icons.shovel}/>
        </Button>
        <Button choice={:stone} is_on={@tool == :stone}><Icon name={icons.stone}/></Button>
        <Button choice={:undo} disabled={not is_low_tide}><Icon name={icons.undo_2}/></Button>
      </div>
      <div class="panel">
        <Button choice={:artist} is_on={@has_artist}><Icon name={icons.person_standing}/></Button>
        <Button choice={:outline} is_on={@shows_outline}><Icon name={icons.eye}/></Button>
        <Button choice={:keep}><Icon name={icons.bookmark_plus}/></Button>
        <Button choice={:book} aria-haspopup="dialog"><Icon name={icons.book_open}/></Button>
      </div>
    </div>
    <div class="cluster">
      <div class="panel waves" role="group" aria-label="Waves">
        <Button choice={:calm} is_on={@swell == :calm}></Button>
        <Button choice={:gentle} is_on={@swell == :gentle}></Button>
        <Button choice={:lively} is_on={@swell == :lively}></Button>
      </div>
      <div class="panel calls">
        <Button choice={:tide} disabled={not is_low_tide}><Icon name={icons.waves}/></Button>
        <Button choice={:storm} disabled={not is_low_tide}><Icon name={icons.moon}/></Button>
      </div>
    </div>
  </div>
}

view Button(choice: Choice, is_on: Bool? = none, children: view(), ...button) {
  <button
    aria-label={choice.label}
    aria-pressed={is_on}
    data-tip={choice.tip}
    data-tip-keys={choice.keys.upper_ascii()}
    on.click={choose(choice)}
    ...
  >
    children()
    <span>{choice.label}</span>
  </button>
}
