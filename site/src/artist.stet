// The beach artist, who walks backward and pulls a rake along each curve of the day's design,
// or along each stroke of a sketch.
import shading { Vec2, vec2 }
import ./design { Curve }
import ./journal { Journal }
import ./rake { Rake, Scrape, Stroke }
import ./sand { Bed, is_rake_work }
import ./sketch { Sketch }

// In cells for each second. A morning is short, so she's quick.
const usual_speed = 92.0

// She hurries, if she must, to rake a sketch and be gone in this long.
const sketch_seconds = 39.0

// A sketch's strokes may be many and far apart, so her strides between them lengthen until there
// are about this many.
const most_strides = 20_000.0

// She stands this many cells from the rake's head, toward where it's going.
const arm_and_handle = 30

// A place that the rake's head passes. `rake` is none where it's carried.
data Waypoint { at: Vec2, rake: Rake? }

// The rake has passed `done` of the waypoints, and is `partway` to the next. `has_sketch` is
// whether her work is a sketch, and `was_stopped` whether she was made to leave some of it undone.
pub type Artist {
  way: List<Waypoint>,
  exit_row: F32,
  done: Size = 0,
  partway: F32 = 0,
  stroke: Stroke? = none,
  speed: F32 = usual_speed,
  has_sketch: Bool = false,
  pub readonly was_stopped: Bool = false,
}

// She comes from the land, which is below `exit_row`, and goes back there when she has finished.
pub fn Artist.new(exit_row: F32) -> Artist { Artist { way: [], exit_row } }

// She lifts her rake, finishes the stride that she's on, rakes these, and makes for the land.
pub fn Artist.turn_to(edit self, curves: [Curve], stride: F32 = 1) {
  claim if curves.is_empty() { not @has_more_to_rake() }

  (@speed, @has_sketch, @was_stopped) = (usual_speed, false, false)
  @way.truncate(@done + arm_and_handle + 1)
  for edit waypoint in @way { waypoint.rake = none }
  for curve in curves {
    start = curve.points.first() else continue
    @way.append(walk(@way.last()?.at else vec2(start.x, @exit_row), start, stride))
    @way.append(curve.points.map(at => Waypoint { at, rake: curve.rake }))
  }

  if @way.last()?.at is some(end) { @way.append(walk(end, vec2(end.x, @exit_row), stride)) }
}

pub fn Artist.turn_to_sketch(edit self, sketch: Sketch) {
  curves = sketch.lines.map(line => {
    points = line.points().map(point => sketch.shore.place_of(point))
    Curve { rake: line.rake, center: points[points.size / 2], points }
  })

  var walked: F32 = 0
  for k in 1..curves.size {
    last = curves[k - 1].points
    walked += (curves[k].points[0] - last[last.size - 1]).length()
  }

  @turn_to(curves, stride: max(walked / most_strides, 1))
  @speed = max(F32(@way.size - @done) / sketch_seconds, usual_speed)
  @has_sketch = true
}

fn walk(from: Vec2, to: Vec2, stride: F32) -> List<Waypoint> {
  claim every waypoint in result { waypoint.rake is none }

  design.traced([from / stride, to / stride]).map(at => Waypoint { at: at * stride, rake: none })
}

pub fn Artist.is_here(self) -> Bool { @done < @way.size }

pub spec fn Artist.has_more_to_rake(self) -> Bool {
  any k in @done..@way.size { @way[k].rake is not none }
}

fn Artist.next_rake(self) -> Rake? {
  @way[@done..].first_where(waypoint => waypoint.rake is not none)?.rake
}

pub fn Artist.is_raking_sketch(self) -> Bool { @has_sketch and @next_rake() is not none }

// Something that she does with her rake.
pub type Motion = lower | pull(List<Scrape>)

// Moves her on, and returns what her rake did meanwhile, which is for `carry_out`.
pub fn Artist.step(edit self, seconds: F32) -> List<Motion> {
  claim if not old @has_more_to_rake() { result.is_empty() and not @has_more_to_rake() }

  var motions = List<Motion>()
  @partway += seconds * @speed
  while @partway >= 1 and @is_here() {
    waypoint = @way[@done]
    @partway -= 1
    @done += 1
    rake = waypoint.rake else {
      @stroke = none
      continue
    }

    if edit @stroke is some(stroke) {
      to = waypoint.at
      motions.push(:pull(if @has_sketch { [stroke.step_to(to)] } else { stroke.pull_to(to) }))
    } else {
      @stroke = Stroke { rake, at: waypoint.at }
      motions.push(:lower)
    }
  }

  motions
}

// Does her work on one shore, which is the real one or a fork.
pub fn carry_out(motions: [Motion], edit bed: Bed, edit journal: Journal) {
  claim is_rake_work(old bed, bed)
  claim if motions.is_empty() { identical(bed, old bed) }
  claim identical(journal.first_tide, old journal.first_tide)
    or (not motions.is_empty() and journal.first_tide is :spoiled(_))

  for motion in motions {
    match motion {
      :lower => journal.lower_rake(:artist)
      :pull(scrapes) => journal.dig(edit bed, :artist, scrapes)
    }
  }
}

pub fn Artist.leave(edit self) {
  claim not @has_more_to_rake()

  was_stopped = @was_stopped or @next_rake() is not none
  if @is_here() { @turn_to([]) }
  @was_stopped = was_stopped
}

// `stride` is the angle that her legs have reached in their cycle.
pub data Pose { body: Vec2, rake_head: Vec2, rake: Rake, is_raking: Bool, stride: F32 }

pub fn Artist.pose(self) -> Pose? {
  if not @is_here() { return none }
  rake_head = @place_ahead(0)
  onward = (@place_ahead(arm_and_handle) - rake_head).normalize() else vec2(0, 1)
  Pose {
    body: rake_head + onward * arm_and_handle,
    rake_head,
    rake: @next_rake() else :medium,
    is_raking: @stroke is not none,
    stride: (F32(@done) + @partway) * 0.11,
  }
}

fn Artist.place_ahead(self, ahead: Size) -> Vec2 {
  last = @way.size - 1
  @way[min(@done + ahead, last)].at.mix(@way[min(@done + ahead + 1, last)].at, @partway)
}
