// The beach artist, who walks backward and pulls a rake along each figure of the day's design.
import shading { Vec2, vec2 }
import ./design { Figure }
import ./rake { Rake, Scrape, Stroke }
import ./sand { Bed, is_rake_work }

// In cells for each second. A morning is short, so she's quick.
const speed = 92.0

// She stands this many cells from the rake's head, toward where it's going.
const arm_and_handle = 30

// A place that the rake's head passes. `rake` is none where it's carried.
data Waypoint { at: Vec2, rake: Rake? }

// The rake has passed `done` of the waypoints, and is `partway` to the next.
pub type Artist {
  way: List<Waypoint>,
  exit_row: F32,
  done: Size = 0,
  partway: F32 = 0,
  stroke: Stroke? = none,
}

// She comes from the land, which is below `exit_row`, and goes back there when she has finished.
pub fn Artist.new(figures: [Figure], exit_row: F32) -> Artist {
  var artist = Artist { way: [], exit_row }
  artist.turn_to(figures)
  artist
}

// She lifts her rake, finishes the stride that she's on, rakes these, and makes for the land.
pub fn Artist.turn_to(edit self, figures: [Figure]) {
  claim if figures.is_empty() { not @has_more_to_rake() }

  @way.truncate(@done + arm_and_handle + 1)
  for edit waypoint in @way { waypoint.rake = none }
  for figure in figures {
    start = figure.points.first() else continue
    @way.append(walk(@way.last()?.at else vec2(start.x, @exit_row), start))
    @way.append(figure.points.map(at => Waypoint { at, rake: figure.rake }))
  }

  if @way.last()?.at is some(end) { @way.append(walk(end, vec2(end.x, @exit_row))) }
}

fn walk(from: Vec2, to: Vec2) -> List<Waypoint> {
  claim every waypoint in result { waypoint.rake is none }

  design.traced([from, to]).map(at => Waypoint { at, rake: none })
}

pub fn Artist.is_here(self) -> Bool { @done < @way.size }

pub spec fn Artist.has_more_to_rake(self) -> Bool {
  any k in @done..@way.size { @way[k].rake is not none }
}

pub fn Artist.step(edit self, edit bed: Bed, seconds: F32) -> ignorable List<Scrape> {
  claim is_rake_work(old bed, bed)
  claim if not old @has_more_to_rake() { identical(bed, old bed) and not @has_more_to_rake() }

  var scrapes = List<Scrape>()
  @partway += seconds * speed
  while @partway >= 1 and @is_here() {
    waypoint = @way[@done]
    @partway -= 1
    @done += 1
    rake = waypoint.rake else {
      @stroke = none
      continue
    }

    var stroke = @stroke else Stroke { rake, at: waypoint.at }
    scrapes.append(stroke.pull_to(edit bed, waypoint.at))
    @stroke = stroke
  }

  scrapes
}

pub fn Artist.leave(edit self) {
  claim not @has_more_to_rake()

  if @is_here() { @turn_to([]) }
}

// `stride` is the angle that her legs have reached in their cycle.
pub data Pose { body: Vec2, rake_head: Vec2, rake: Rake, is_raking: Bool, stride: F32 }

pub fn Artist.pose(self) -> Pose? {
  if not @is_here() { return none }
  rake_head = @place_ahead(0)
  onward = (@place_ahead(arm_and_handle) - rake_head).normalize() else vec2(0, 1)
  Pose {
    body: rake_head + onward * arm_and_handle,
    rake_head,
    rake: @way[@done..].first_where(waypoint => waypoint.rake is not none)?.rake else :medium,
    is_raking: @stroke is not none,
    stride: (F32(@done) + @partway) * 0.11,
  }
}

fn Artist.place_ahead(self, ahead: Size) -> Vec2 {
  last = @way.size - 1
  @way[min(@done + ahead, last)].at.mix(@way[min(@done + ahead + 1, last)].at, @partway)
}
