// What has been done to the shore today. Each morning starts a new journal.
import ./rake { Scrape }
import ./sea { Swell }
import ./sketch { Line, Pebble, Shore, Sketch }
import ./stones { Stones }
import ./survival { Percent }

pub type Raker = artist | viewer

data Entry { raker: Raker, line: Line, is_stroke: Bool = false }

// What a first tide left of a drawing, when nobody interfered with it. Only a journal can make one.
pub type Trial {
  pub readonly drawing: Sketch,
  pub readonly swell: Swell,
  pub readonly figure: Percent,
}

pub fn Trial.is_of(self, sketch: Sketch) -> Bool {
  claim if result {
    @drawing.marks() == sketch.marks() and @drawing.stones == sketch.stones
  }

  @drawing.is_same_drawing(sketch) and sketch.fits(@drawing.shore)
}

// Other waves have worn a drawing if they've left less of it than this.
const least_unworn = 95

pub type Fault = worn | raking | stones | waves | nothing_drawn

// While it runs, it has the drawing and the waves that it began with.
pub type FirstTide = to_come | running(Sketch, Swell) | spoiled(Fault) | fair(Trial)

// The entries are in the order that their strokes began. The storm takes no stone from `stones`.
// `swells` has each choice of waves that has stood since the first stroke began.
pub type Journal {
  pub readonly shore: Shore,
  pub readonly first_tide: FirstTide = :to_come,
  pub readonly tides_ended: Int = 0,
  pub readonly swells: List<Swell> = [],
  entries: List<Entry> = [],
  stones: List<Pebble> = [],
}
  // For as long as a trial runs, the day's strokes and stones are those that it began with.
  claim if @first_tide is :running(began_with, _) { identical(began_with, @drawing()) }

  // There's one chance a day. A trial is never begun again, mended or altered afterward.
  claim every method { is_next_stage(old @first_tide, @first_tide) }

spec fn is_next_stage(before: FirstTide, after: FirstTide) -> Bool {
  identical(after, before) or match (before, after) {
    (:to_come, :running(_, _) | :spoiled(:worn)) | (:running(_, _), :spoiled(_)) => true
    (:running(drawing, swell), :fair(trial)) =>
      identical(trial.drawing, drawing) and trial.swell == swell
    else => false
  }
}

pub fn Journal.new(shore: Shore) -> Journal { Journal { shore } }

// Today's drawing, as Keep would save it.
pub fn Journal.drawing(self) -> Sketch {
  lines = @entries.filter(entry => entry.is_stroke).map(entry => entry.line)
  Sketch { shore: @shore, lines, stones: @stones }
}

pub fn Journal.follow_rake(edit self, raker: Raker, scrapes: [Scrape]) {
  claim identical(@first_tide, old @first_tide)
    or (not scrapes.is_empty() and @first_tide is :spoiled(_))

  if not scrapes.is_empty() { @spoil(:raking) }
  for scrape in scrapes {
    (from, to) = (@shore.point_at(scrape.from), @shore.point_at(scrape.to))

    // A rake that was held down all night has no entry to go on with.
    var latest = @entries.find_last_where(entry => entry.raker == raker) else @entries.size
    if scrape.is_first or latest == @entries.size {
      latest = @entries.size
      @entries.push(Entry { raker, line: Line { rake: scrape.rake, start: from } })
    }

    edit entry = @entries[latest]
    entry.line.add_move(from, to)

    // A piece of a sketch's stroke belongs to it, even where earlier ones have left nothing to dig.
    is_her_mark = raker == :artist and @shore.has_a_tine(scrape.rake, scrape.to, scrape.heading)
    if scrape.moved_sand or is_her_mark { entry.is_stroke = true }
  }
}

// Whether the latest pull of this raker's has moved any sand, and so is a stroke.
pub fn Journal.has_latest_moved_sand(self, raker: Raker) -> Bool {
  @entries.last_where(entry => entry.raker == raker)?.is_stroke == true
}

// Takes on the strokes of another journal and the waves that they've had, and keeps its own stones.
pub fn Journal.take_strokes_of(edit self, take other: Journal) {
  claim identical(@drawing().lines, other.drawing().lines)
  claim identical(@drawing().stones, (old self).drawing().stones)

  @spoil(:raking)
  @swells = other.swells
  @entries = other.entries
}

// They're sorted, since it makes no difference which stone was set down first.
pub fn Journal.follow_stones(edit self, stones: Stones) {
  @spoil(:stones)
  @stones = stones.all
    .filter(stone => not stone.is_going)
    .map(stone => Pebble.of(stone, @shore))
    .sorted_by(pebble => (pebble.at.y, pebble.at.x, pebble.shape))
}

// ## The first tide

// It does nothing once the first tide has begun. `survived` is the page's figure.
pub fn Journal.begin_tide(edit self, swell: Swell, survived: Percent?) {
  claim if old @first_tide is :to_come {
    (@first_tide is :running(_, _)) == is_fair_start(old @swells, swell, survived)
  }

  if @first_tide is not :to_come { return }
  is_worn = @swells.any(other => other != swell) and (survived else 100) < least_unworn
  @first_tide = if is_worn { :spoiled(:worn) } else { :running(@drawing(), swell) }
}

// Either the drawing has had no waves but the tide's, or they've done it next to no harm.
pub spec fn is_fair_start(earlier: [Swell], swell: Swell, survived: Percent?) -> Bool {
  every other in earlier { other == swell } or if survived is some(figure) { figure >= 95 }
}

pub fn Journal.follow_waves(edit self, swell: Swell) {
  if not @swells.has(swell) and @entries.any(entry => entry.is_stroke) { @swells.push(swell) }
  if @first_tide is :running(_, chosen) and chosen != swell { @spoil(:waves) }
}

fn Journal.spoil(edit self, fault: Fault) {
  if @first_tide is :running(_, _) { @first_tide = :spoiled(fault) }
}

pub fn Journal.end_tide(edit self, survived: Percent?) {
  @tides_ended += 1
  :running(drawing, swell) = @first_tide else return
  figure = survived else return @spoil(:nothing_drawn)
  @first_tide = :fair(Trial { drawing, swell, figure })
}

pub fn Journal.trial(self) -> Trial? {
  if @first_tide is :fair(trial) { trial } else { none }
}
