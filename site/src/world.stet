// The whole shore, and how it moves on. Nothing here is kept on the GPU, so a drawing is safe if
// the browser takes that away.
import shading { Camera2d, Vec2, direction, mix, random, vec2 }
import ./artist { Artist }
import ./day { Day }
import ./design
import ./light { Light }
import ./rake { Rake, Stroke }
import ./ripples
import ./sand { Bed, Flow }
import ./sanderlings { Sanderling }
import ./sea { Sea, Swell }
import ./specks { Speck }
import ./stones { Stones }
import ./traces { Findings }

pub const step_seconds: F32 = 1.0 / 60.0

const steps_per_survey = 20

// A large window gets no more cells than this, so that a step stays quick.
const most_cells = 215_000.0

// Ripples are ragged where the bed ends, so this many cells lie outside the window on each side.
const hidden_border = 5

// `damp_line` is how far inland the sand is still dark from the sea. `gilding` is how strongly the
// evening light picks out what has survived. `hand` is the viewer's rake, while it's in the sand.
// `flows` were worked out for `running_swell`, which is the viewer's `swell` except in a storm.
pub type World {
  pub readonly bed: Bed,
  pub readonly sea: Sea,
  pub readonly artist: Artist = Artist.new([], 0),
  pub readonly stones: Stones = Stones(),
  pub readonly birds: List<Sanderling>,
  pub readonly specks: List<Speck>,
  pub readonly day: Day = Day.first(),
  pub readonly light: Light = Light.at(Day.first()),
  pub readonly damp_line: F32 = 0,
  pub readonly findings: Findings,
  pub readonly gilding: F32 = 0,
  pub readonly has_artist: Bool = true,
  pub swell: Swell = :gentle,
  flows: List<Flow>,
  running_swell: Swell = :gentle,
  hand: Stroke? = none,
  seed: Int,
  steps: u32 = 0,
}

// A shore that fills a window of this many CSS pixels.
pub fn World.for_window(window: Vec2, seed: u16) -> World {
  cells = window / max((window.x * window.y / most_cells).sqrt(), 1.7) + hidden_border * 2
  World.new(cells.x.to_int_clamped(80, 2048), cells.y.to_int_clamped(80, 2048), seed)
}

pub fn World.new(columns: sand.Side, rows: sand.Side, seed: u16) -> World {
  bed = Bed.flat(columns, rows)
  sea = Sea.at_low_tide(vec2(F32(columns), F32(rows)))
  var world = World {
    flows: sea.flows(columns, rows, :gentle),
    findings: Findings.of(bed),
    birds: sanderlings.flock(sea),
    specks: specks.scatter(sea.size),
    bed,
    sea,
    seed,
  }

  world.send_for_artist()
  world
}

// Lets the artist get ahead with her work, so that the first picture has something in it.
pub fn World.give_head_start(edit self) {
  @artist.step(edit @bed, min(@sea.size.x, @sea.size.y).powi(2) / 5800)
  @findings = Findings.of(@bed)
}

// The part of the shore that fills a window. The sea's side is kept if the window changes shape.
pub fn World.camera(self, window: Vec2) -> Camera2d {
  shown = @sea.size - hidden_border * 2
  size = window * min(shown.x / window.x, shown.y / window.y)
  Camera2d { top_left: vec2((@sea.size.x - size.x) / 2, hidden_border), size }
}

// ## What the viewer does

pub fn World.lower_rake(edit self, rake: Rake, at: Vec2) { @hand = Stroke { rake, at } }

// Nobody rakes in the storm, so each morning starts with a clean shore.
pub fn World.pull_rake(edit self, to: Vec2) {
  if @day.phase == :night { @lift_rake() }
  if edit @hand is some(stroke) { stroke.pull_to(edit @bed, to) }
}

pub fn World.lift_rake(edit self) { @hand = none }

// A storm would only roll a stone away.
pub fn World.toggle_stone(edit self, at: Vec2) {
  if @day.phase == :night { return }
  @stones.toggle(at, @bed)
  @day.hold()
}

pub fn World.call_tide(edit self) {
  @artist.leave()
  @day.call_tide()
}

pub fn World.call_storm(edit self) {
  @artist.leave()
  @day.call_storm()
}

pub fn World.invite_artist(edit self, is_invited: Bool) {
  if is_invited == replace(edit @has_artist, is_invited) { return }
  if not is_invited {
    @artist.leave()
  } else if @day.phase == :morning and not @artist.is_here() {
    @send_for_artist()
  }
}

// She marks the middle of her labyrinth with a stone.
fn World.send_for_artist(edit self) {
  figures = design.figures(@sea.size, @seed + @day.number - 1)
  @artist = Artist.new(figures, @sea.size.y + 50)
  middle = figures[0].center
  if not @stones.all.any(stone => stone.at == middle) { @stones.place(middle, @bed) }
}

// ## Time

pub fn World.step(edit self) {
  @pass_time()
  @artist.step(edit @bed, step_seconds)
  @stones.step(step_seconds)
  @move_water()
  for edit bird in @birds { bird.step(@sea, @hand?.at, step_seconds) }
  if @steps % steps_per_survey == 0 { @findings = Findings.of(@bed) }
  @steps = @steps +% 1
}

fn World.pass_time(edit self) {
  if @hand is not none or @artist.is_here() or not @has_artist { @day.hold() }
  yesterday = @day.number
  @day.step(step_seconds)
  if @day.number != yesterday { @begin_morning() }
  if @day.phase == :night and @day.flood() > 0.7 { @stones.clear() }
  @light = @light.eased_toward(Light.at(@day), step_seconds)
  @gilding = mix(@gilding, if @day.phase == :evening { 1 } else { 0 }, step_seconds * 0.8)
}

// The night's storm has smoothed the shore, so there's no drawing left to measure.
fn World.begin_morning(edit self) {
  @bed.forget_drawing()
  if @has_artist { @send_for_artist() }
}

fn World.move_water(edit self) {
  swell = if @day.phase == :night { Swell.storm } else { @swell }
  slant = (random(@seed + @day.number) - 0.5) * 0.2
  @sea.step(step_seconds, @day.flood(), swell, slant)
  @damp_line = max(@damp_line - @sea.size.y / 30 * step_seconds, @sea.level + 26)
  if @steps % ripples.steps_per_sweep == 0 or swell != @running_swell {
    @running_swell = swell
    @flows = @sea.flows(@bed.columns, @bed.rows, swell)
    @stones.calm(edit @flows)
  }

  ripples.rock(edit @bed, @flows, @sea.waves(), @steps)
  along = direction(@sea.waves().heading)
  for edit speck in @specks { speck.step(@bed, @flows, along, step_seconds) }
}
