// The whole shore, and how it moves on. Nothing here is kept on the GPU, so a drawing is safe if
// the browser takes that away.
import shading { Camera2d, Vec2, direction, mix, random, vec2 }
import ./artist { Artist }
import ./day { Day, Phase }
import ./design
import ./forks { Fork, Forks }
import ./journal { Journal }
import ./light { Light }
import ./rake { Rake, Stroke }
import ./ripples { is_water_work }
import ./sand { Bed, Flow, has_no_record, has_same_record, is_rake_work }
import ./sanderlings { Sanderling }
import ./sea { Sea, Swell }
import ./sketch { Shore, Sketch }
import ./specks { Speck }
import ./stones { Stones, is_no_stronger }
import ./survival
import ./traces { Findings }

pub const step_seconds: F32 = 1.0 / 60.0

const steps_per_survey = 20

// A large window gets no more cells than this, so that a step stays quick.
const most_cells = 215_000.0

// Ripples are ragged where the bed ends, so this many cells lie outside the window on each side.
const hidden_border = 5

// `damp_line` is how far inland the sand is still dark from the sea. `gilding` is how strongly the
// evening light picks out what has survived. `hand` is the viewer's rake, while it's in the sand.
// `flows` are those that moved the sand in the latest step. `sketch` is the one that the artist
// came to rake today, and `next_sketch` is tomorrow's. `forks` has one for each stroke that Undo
// can take back.
pub type World {
  pub readonly bed: Bed,
  pub readonly sea: Sea,
  pub readonly artist: Artist = Artist.new(0),
  pub readonly stones: Stones = Stones(),
  pub readonly birds: List<Sanderling>,
  pub readonly specks: List<Speck>,
  pub readonly day: Day = Day.first(),
  pub readonly light: Light = Light.at(Day.first()),
  pub readonly damp_line: F32 = 0,
  pub readonly findings: Findings,
  pub readonly journal: Journal,
  pub readonly gilding: F32 = 0,
  pub readonly has_artist: Bool = true,
  pub readonly sketch: Sketch? = none,
  pub swell: Swell = :gentle,
  pub is_book_open: Bool = false,
  next_sketch: Sketch? = none,
  flows: List<Flow>,
  hand: Stroke? = none,
  forks: Forks = Forks(),
  seed: Int,
  steps: u32 = 0,
}
  claim @flows.size == @bed.size()

  // The artist only rakes in the morning.
  claim @day.phase == :morning or not @artist.has_more_to_rake()

  // Strokes wait from the ebb until the next tide. At night there are none to make.
  claim @day.phase == :night or @bed.strokes_wait == @day.has_ebbed()

  // The journal's first tide is the one that ends the morning.
  claim match @day.phase {
    :morning => @journal.first_tide is :to_come
    :tide | :evening => @journal.first_tide is not :to_come
    :night => true
  }

  // No stroke can be taken back once the sea has turned, even at the next low tide.
  claim (@day.is_low_tide() or @forks.all.is_empty()) and @forks.are_of(@bed)

  // In the evening, Undo can't alter the drawing that the sand is judged by.
  claim if @day.phase == :evening {
    every fork in @forks.all { fork.bed.drawing == @bed.drawing }
  }

// A shore that fills a window of this many CSS pixels.
pub fn World.for_window(window: Vec2, seed: u16) -> World {
  cells = window / max((window.x * window.y / most_cells).sqrt(), 1.7) + hidden_border * 2
  World.new(cells.x.to_int_clamped(80, 2048), cells.y.to_int_clamped(80, 2048), seed)
}

pub fn World.new(columns: sand.Side, rows: sand.Side, seed: u16) -> World {
  bed = Bed.flat(columns, rows)
  sea = Sea.at_low_tide(vec2(F32(columns), F32(rows)))
  var world = World {
    flows: sea.flows(columns, rows, :gentle),
    findings: Findings.of(bed),
    journal: Journal(Shore { columns, rows }),
    birds: sanderlings.flock(sea),
    specks: specks.scatter(sea.size),
    bed,
    sea,
    seed,
  }

  world.send_for_artist()
  world
}

// Lets the artist get ahead with her work, so that the first picture has something in it.
pub fn World.give_head_start(edit self) {
  claim is_rake_work(old @bed, @bed)

  seconds = min(@sea.size.x, @sea.size.y).powi(2) / 5800
  @let_artist_work(seconds)
  @findings = Findings.of(@bed)
}

// The part of the shore that fills a window. If the window changes shape, the sea's side is kept
// for as long as that leaves the labyrinth in view.
pub fn World.camera(self, window: Vec2) -> Camera2d {
  shown = @sea.size - hidden_border * 2
  size = window * min(shown.x / window.x, shown.y / window.y)
  top = max(design.labyrinth_center(@sea.size).y - size.y * 0.65, hidden_border)
  Camera2d { top_left: vec2((@sea.size.x - size.x) / 2, top), size }
}

// ## What the viewer does

pub fn World.lower_rake(edit self, rake: Rake, at: Vec2) {
  @hand = Stroke { rake, at }
  @journal.lower_rake(:viewer)
}

// Nobody rakes in the storm, so each morning starts with a clean shore.
pub fn World.pull_rake(edit self, to: Vec2) {
  claim if @bed.strokes_wait {
    survival.earns_nothing(old @bed, @bed) and any raked: Bed {
      is_rake_work(old @bed, raked) and sand.differs_only_in_ceilings(raked, @bed)
    }
  } else {
    is_rake_work(old @bed, @bed)
  }

  claim if @day.phase == :night or old @hand is none { identical(@bed, old @bed) }

  // No trial outlasts a rake's moving a grain.
  claim if @journal.first_tide is :running(_, _) {
    @bed.pale == old @bed.pale and @bed.black == old @bed.black
  }

  // The viewer's rake never marks a fork. A new one is the shore as it was just before.
  claim identical(@forks, old @forks)
    or forks.is_added(old @forks, @forks, Fork { bed: old @bed, journal: old @journal })

  if @day.phase == :night { @lift_rake() }
  if @hand is none { return }
  if not @day.is_low_tide() or @journal.has_stroke_begun(:viewer) { return @move_rake(to) }

  // A stroke begins when it first moves sand, and Undo goes back to just before that.
  unraked = Fork { bed: @bed, journal: @journal }
  @move_rake(to)
  if @journal.has_stroke_begun(:viewer) { @forks.add(unraked) }
}

// A stroke that waits earns nothing, so the patches near it are capped at what they scored before.
fn World.move_rake(edit self, to: Vec2) {
  if not @bed.strokes_wait { return @dig_toward(to) }
  (low, high) = @hand?.reach(to) else return
  scores = survival.survey_near(@bed, low, high)
  @dig_toward(to)
  spec raked = @bed
  @bed.cap_touched(scores)
  proof survival.capping_is_enough(old @bed, raked, @bed)
}

fn World.dig_toward(edit self, to: Vec2) {
  edit stroke = @hand else return
  @journal.dig(edit @bed, :viewer, stroke.pull_to(to))
  @journal.follow_waves(@swell)
}

pub fn World.lift_rake(edit self) { @hand = none }

pub fn World.is_rake_down(self) -> Bool { @hand is not none }

pub type CantUndo = sea_is_in | no_stroke | too_far_back

// Takes back the viewer's latest stroke, as if it had never been made.
pub fn World.undo(edit self) {
  claim succeeds == (old @day.is_low_tide() and not old @forks.all.is_empty())
  claim if fails { identical(self, old self) }

  // The sand, its record and the day's strokes are the latest fork's, and the page's figures
  // follow.
  claim if succeeds {
    latest = (old @forks.all)[old @forks.all.size - 1]
    identical(@bed, latest.bed)
      and identical(@journal.drawing().lines, latest.journal.drawing().lines)
      and identical(@forks.all[..], (old @forks.all)[..old @forks.all.size - 1])
      and @findings.are_of(@bed)
      and @hand is none
  }

  // It takes no stone, doesn't stop the artist, and neither makes nor alters a trial.
  claim identical(@stones, old @stones) and identical(@artist, old @artist)
  claim identical(@journal.drawing().stones, (old @journal).drawing().stones)
  claim identical(@journal.trial(), (old @journal).trial())

  if not @day.is_low_tide() { fail CantUndo.sea_is_in }
  fork = @forks.take_latest() else {
    fail if @forks.has_dropped { CantUndo.too_far_back } else { CantUndo.no_stroke }
  }

  Fork { bed, journal } = take fork
  @bed = bed
  @journal.take_strokes_of(journal)
  @findings = Findings.of(@bed)
  @lift_rake()
  @day.hold()
}

// A storm would only roll a stone away.
pub fn World.toggle_stone(edit self, at: Vec2) {
  claim if @journal.first_tide is :running(_, _) { identical(@stones, old @stones) }

  if @day.phase == :night { return }
  @stones.toggle(at, @bed)
  @journal.follow_stones(@stones)
  @day.hold()
}

pub fn World.call_tide(edit self) {
  claim if old @day.phase == :evening {
    sand.are_strokes_counted(old @bed, @bed)
  } else {
    identical(@bed, old @bed)
  }

  claim if old @day.phase == :morning { starts_fairly(old self, self) }

  @artist.leave()
  match @day.phase {
    :morning => @begin_first_tide()
    :evening => @begin_later_tide()
    :tide | :night => {}
  }
}

pub fn World.call_storm(edit self) {
  @artist.leave()
  if @day.is_low_tide() { @begin_storm() }
}

// Brings on the storm, and has the artist rake a sketch after it. Returns false if the sea is in.
pub fn World.rake_again(edit self, take sketch: Sketch) -> ignorable Bool {
  claim result == old @day.is_low_tide()
  claim if result {
    @day.phase == :night and @next_sketch == sketch
  } else {
    identical(self, old self)
  }

  claim identical(@bed, old @bed)

  if not @day.is_low_tide() { return false }
  @next_sketch = sketch
  @call_storm()
  true
}

// If she came to rake a sketch and nobody has stopped her, she has nothing to come back for.
pub fn World.invite_artist(edit self, is_invited: Bool) {
  if is_invited == replace(edit @has_artist, is_invited) { return }
  if not is_invited {
    @artist.leave()
  } else if @day.phase == :morning and (@sketch is none or @artist.was_stopped) {
    @send_for_artist()
  }
}

// ## The turns of the day

// It may be called or come by itself, and it's the only tide of the day that can be a trial.
fn World.begin_first_tide(edit self) {
  proved require @day.phase == :morning and not @artist.has_more_to_rake()

  @journal.begin_tide(@swell, @findings.survived)
  end_low_tide(edit @day, edit @forks, :tide)
}

// A first tide starts as a trial unless other waves have worn the drawing.
spec fn starts_fairly(before: World, after: World) -> Bool {
  (after.journal.first_tide is :running(_, _))
    == journal.is_fair_start(before.journal.swells, before.swell, before.findings.survived)
}

// It only comes when it's called, and the strokes that have waited for it start to count.
fn World.begin_later_tide(edit self) {
  proved require @day.phase == :evening

  @bed.count_strokes()
  end_low_tide(edit @day, edit @forks, :tide)
}

fn World.end_tide(edit self) {
  proved require @day.phase == :evening and @forks.all.is_empty()
  claim sand.differs_only_in_ceilings(old @bed, @bed)
  claim every k, ceiling in @bed.ceilings { ceiling <= (old @bed.ceilings)[k] }
  claim survival.is_at_ceilings(@bed)
  claim @findings.are_of(@bed) and @journal.first_tide is not :running(_, _)
  claim if @journal.first_tide is :fair(trial) and old @journal.first_tide is not :fair(_) {
    old @journal.first_tide is :running(_, swell)
      and trial.swell == swell
      and identical(trial.drawing, @journal.drawing())
      and trial.figure == @findings.survived
  }

  // The order matters: the figure is surveyed under the new ceilings, and a trial takes it.
  @bed.set_ceilings()
  @findings = Findings.of(@bed)
  @journal.end_tide(@findings.survived)

  // A rake that's still down is lowered afresh, so that Undo can take back what it does next.
  if @hand is some(held) { @lower_rake(held.rake, held.at) }
}

fn World.begin_storm(edit self) {
  proved require @day.is_low_tide() and not @artist.has_more_to_rake()

  end_low_tide(edit @day, edit @forks, :night)
}

// No stroke can be taken back once the sea has turned. This is only part of a turn, so it can't
// take a whole World, whose claims would have to hold.
fn end_low_tide(edit day: Day, edit forks: Forks, next: Phase) {
  forks = Forks()
  if next == :tide { day.call_tide() } else { day.call_storm() }
}

// The storm has smoothed the shore, so there's no drawing left to measure. The new journal has no
// pull under way, so a rake that's still down starts a new stroke, with its head facing as it was.
fn World.begin_morning(edit self, dawn: Day) {
  proved require @day.phase == :night and dawn.phase == :morning

  @day = dawn
  @bed.forget_drawing()
  @journal = Journal(@journal.shore)
  @sketch = @next_sketch.take()
  if @has_artist or @sketch is not none { @send_for_artist() }
}

fn World.send_for_artist(edit self) {
  proved require @day.phase == :morning

  if not @artist.is_here() { @artist = Artist.new(@sea.size.y + 50) }
  if @sketch?.moved_to(@journal.shore) is some(sketch) {
    @artist.turn_to_sketch(sketch)
    down = @journal.drawing().stones
    for stone in sketch.stones.filter(stone => not down.has(stone)) {
      @stones.set_down(sketch.shore.place_of(stone.at), stone.seed(), @bed)
    }
  } else {
    curves = design.curves(@sea.size, @seed + @day.number - 1)
    @artist.turn_to(curves)

    // She marks the middle of her labyrinth with a stone.
    middle = curves[0].center
    if not @stones.all.any(stone => stone.at == middle) { @stones.place(middle, @bed) }
  }

  @journal.follow_stones(@stones)
}

// ## One step

pub fn World.step(edit self) {
  spec is_raking = old @artist.has_more_to_rake()

  // Only water moves the sand. A new morning clears the record, and the end of a tide lowers each
  // ceiling to its patch's figure. Nothing else alters them.
  claim if not is_raking {
    is_water_work(old @bed, @bed, @flows) and match (old @day.phase, @day.phase) {
      (:night, :morning) => has_no_record(@bed)
      (:tide, :evening) => @bed.drawing == old @bed.drawing
        and @bed.waiting == old @bed.waiting
        and every k, ceiling in @bed.ceilings { ceiling <= (old @bed.ceilings)[k] }
        and survival.is_at_ceilings(@bed)
      else => has_same_record(old @bed, @bed)
    }
  }

  // That's unless the artist is at work. Then she rakes first, and the water leaves her record
  // alone.
  claim if is_raking {
    any raked: Bed {
      is_rake_work(old @bed, raked)
        and is_water_work(raked, @bed, @flows)
        and has_same_record(raked, @bed)
    }
  }

  // The same goes for the forks, for as long as the tide stays out.
  claim if not is_raking and not @forks.all.is_empty() {
    forks.is_washed(old @forks, @forks, @flows)
  }

  // The flows are those of the sea as it now is, apart from what stones take away.
  claim @has_fresh_flows() and @swell == old @swell
  claim every flow in @flows { flow.abs() <= @running_swell().strongest_flow() }

  // From the moment that Calm is chosen, only a rake or the storm moves a black grain.
  claim if old @swell == :calm and @day.phase != :night and not is_raking {
    @bed.black == old @bed.black
  }

  claim if old @day.phase == :morning and @day.phase == :tide { starts_fairly(old self, self) }

  // A trial only goes on under the waves that it began with. It ends with its tide, and then its
  // figure is the page's.
  claim if @journal.first_tide is :running(_, swell) {
    swell == @swell and not (old @day.phase == :tide and @day.phase == :evening)
  }

  claim if @journal.first_tide is :fair(trial) and old @journal.first_tide is not :fair(_) {
    old @day.phase == :tide
      and @day.phase == :evening
      and identical(trial.drawing, @journal.drawing())
      and trial.swell == @swell
      and trial.figure == @findings.survived
  }

  claim @steps == old @steps +% 1
  claim if old @steps % steps_per_survey == 0 or @day.phase != old @day.phase {
    @findings.are_of(@bed)
  } else {
    identical(@findings, old @findings)
  }

  phase = @day.phase
  @let_artist_work(step_seconds)
  spec raked = @bed
  @pass_time()
  prove if phase == :morning and @day.phase == :tide { starts_fairly(old self, self) }
  @move_stones()
  @move_water()
  for edit bird in @birds { bird.step(@sea, @hand?.at, step_seconds) }
  @ease_light()

  // A tide only ends once its last step has moved the sand, and the journal has that step's waves.
  @journal.follow_waves(@swell)
  @forks.follow_waves(@swell)
  if phase == :tide and @day.phase == :evening {
    @end_tide()
  } else if @steps % steps_per_survey == 0 or @day.phase != phase {
    @findings = Findings.of(@bed)
  }

  @steps = @steps +% 1
}

spec fn World.running_swell(self) -> Swell {
  if @day.phase == :night { :storm } else { @swell }
}

spec fn World.has_fresh_flows(self) -> Bool {
  open_water = @sea.flows(@bed.columns, @bed.rows, @running_swell())
  is_no_stronger(@flows, open_water) and (@stones.is_any_down() or @flows == open_water)
}

fn World.let_artist_work(edit self, seconds: F32) {
  claim is_rake_work(old @bed, @bed)
  claim if not old @artist.has_more_to_rake() {
    identical(@bed, old @bed)
      and @forks.all.size == old @forks.all.size
      and every k, fork in old @forks.all { identical(@forks.all[k].bed, fork.bed) }
  }

  claim identical(@journal.first_tide, old @journal.first_tide)
  claim @journal.swells == old @journal.swells

  motions = @artist.step(seconds)
  artist.carry_out(motions, edit @bed, edit @journal)
  @forks.follow_artist(motions)
}

// Takes each turn of the day that's due, except the end of a tide, which waits for the water.
fn World.pass_time(edit self) {
  claim @bed.columns == old @bed.columns and @bed.rows == old @bed.rows
  claim @bed.pale == old @bed.pale and @bed.black == old @bed.black
  claim if old @day.phase == :night and @day.phase == :morning {
    has_no_record(@bed)
  } else {
    has_same_record(old @bed, @bed)
  }

  claim if old @day.phase == :morning and @day.phase == :tide { starts_fairly(old self, self) }
  claim if old @day.phase == :morning and @journal.first_tide is :running(_, swell) {
    swell == @swell
  }

  claim @journal.first_tide is not :fair(_) or old @journal.first_tide is :fair(_)

  if @hand is not none or @artist.is_here() or not @has_artist or @is_book_open { @day.hold() }
  var later = @day
  later.step(step_seconds)
  match (@day.phase, later.phase) {
    (:morning, :tide) => @begin_first_tide()
    (:evening, :night) => @begin_storm()
    (:night, :morning) => @begin_morning(later)
    else => {
      @day = later
      if @day.has_ebbed() { @bed.make_strokes_wait() }
    }
  }
}

// The storm takes them once it's well in.
fn World.move_stones(edit self) {
  if @day.phase == :night and @day.flood() > 0.7 { @stones.clear() }
  @stones.step(step_seconds)
}

fn World.move_water(edit self) {
  claim is_water_work(old @bed, @bed, @flows) and has_same_record(old @bed, @bed)
  claim forks.is_washed(old @forks, @forks, @flows)
  claim @has_fresh_flows()
  claim every flow in @flows { flow.abs() <= @running_swell().strongest_flow() }
  claim if @running_swell() == :calm { @bed.black == old @bed.black }

  swell = if @day.phase == :night { Swell.storm } else { @swell }
  slant = (random(@seed + @day.number) - 0.5) * 0.2
  @sea.step(step_seconds, @day.flood(), swell, slant)
  @damp_line = max(@damp_line - @sea.size.y / 30 * step_seconds, @sea.level + 26)
  @flows = @sea.flows(@bed.columns, @bed.rows, swell)
  @stones.weaken(edit @flows)
  @forks.rock_with(edit @bed, @flows, @sea.waves(), @steps)
  prove if swell == :calm { @bed.black == old @bed.black } by {
    ripples.weak_water_leaves_black(old @bed, @bed, @flows)
  }

  along = direction(@sea.waves().heading)
  for edit speck in @specks { speck.step(@bed, @flows, along, step_seconds) }
}

fn World.ease_light(edit self) {
  @light = @light.eased_toward(Light.at(@day), step_seconds)
  @gilding = mix(@gilding, if @day.phase == :evening { 1 } else { 0 }, step_seconds * 0.8)
}
