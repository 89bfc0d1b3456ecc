// What has been done to the shore today. Each morning starts a new journal.
import ./rake { Scrape }
import ./sand { Bed, is_rake_work }
import ./sea { Swell }
import ./sketch { Line, Pebble, Shore, Sketch }
import ./stones { Stones }
import ./survival { Percent }

pub type Raker = artist | viewer

// One pull of a rake. It's left out of the drawing until it has become a stroke.
data Entry { line: Line, is_stroke: Bool = false }

// What a first tide left of a drawing, when nobody interfered with it. Only a journal can make one.
pub type Trial {
  pub readonly drawing: Sketch,
  pub readonly swell: Swell,
  pub readonly figure: Percent,
}

pub fn Trial.is_of(self, sketch: Sketch) -> Bool {
  claim if result {
    @drawing.marks() == sketch.marks() and @drawing.stones == sketch.stones
  }

  @drawing.is_same_drawing(sketch) and sketch.fits(@drawing.shore)
}

// Other waves have worn a drawing if they've left less of it than this.
const least_unworn = 95

pub type Fault = worn | raking | stones | waves | nothing_drawn

// While it runs, it has the drawing and the waves that it began with.
pub type FirstTide = to_come | running(Sketch, Swell) | spoiled(Fault) | fair(Trial)

// The entries are in the order that their pulls began. `under_way` has the entry that each raker's
// next scrape goes on with, and a raker who has none there starts a new one. The storm takes no
// stone from `stones`. `swells` has each choice of waves that has stood since the first stroke
// began.
pub type Journal {
  pub readonly shore: Shore,
  pub readonly first_tide: FirstTide = :to_come,
  pub readonly tides_ended: Int = 0,
  pub readonly swells: List<Swell> = [],
  entries: List<Entry> = [],
  under_way: Map<Raker, Size> = Map(),
  stones: List<Pebble> = [],
}
  // For as long as a trial runs, the day's strokes and stones are those that it began with.
  claim if @first_tide is :running(began_with, _) { identical(began_with, @drawing()) }

  // There's one chance a day. A trial is never begun again, mended or altered afterward.
  claim every method { is_next_stage(old @first_tide, @first_tide) }

spec fn is_next_stage(before: FirstTide, after: FirstTide) -> Bool {
  identical(after, before) or match (before, after) {
    (:to_come, :running(_, _) | :spoiled(:worn)) | (:running(_, _), :spoiled(_)) => true
    (:running(drawing, swell), :fair(trial)) =>
      identical(trial.drawing, drawing) and trial.swell == swell
    else => false
  }
}

pub fn Journal.new(shore: Shore) -> Journal { Journal { shore } }

// Today's drawing, as Keep would save it.
pub fn Journal.drawing(self) -> Sketch {
  lines = @entries.filter(entry => entry.is_stroke).map(entry => entry.line)
  Sketch { shore: @shore, lines, stones: @stones }
}

// ## Strokes

// This raker's next scrape starts a new pull.
pub fn Journal.lower_rake(edit self, raker: Raker) { _ = @under_way.swap_remove(raker) }

// Makes these scrapes in a bed, and adds them to this raker's pull.
pub fn Journal.dig(edit self, edit bed: Bed, raker: Raker, scrapes: [Scrape]) {
  claim is_rake_work(old bed, bed)
  claim if scrapes.is_empty() { identical(bed, old bed) }
  claim identical(@first_tide, old @first_tide)
    or (not scrapes.is_empty() and @first_tide is :spoiled(_))

  if not scrapes.is_empty() { @spoil(:raking) }
  for scrape in scrapes {
    moved_sand = scrape.dig(edit bed)
    (from, to) = (@shore.point_at(scrape.from), @shore.point_at(scrape.to))
    k = @under_way.get_or_insert(raker, @entries.size)
    if k == @entries.size {
      @entries.push(Entry { line: Line { rake: scrape.rake, start: from } })
    }

    @entries[k].line.add_move(from, to)
    if @makes_a_stroke(raker, scrape, moved_sand) { @entries[k].is_stroke = true }
  }
}

// The viewer's pull becomes a stroke when it first moves sand. The artist's only needs a tine on
// the shore, so that a sketch comes back whole even where its earlier strokes left nothing to dig.
fn Journal.makes_a_stroke(self, raker: Raker, scrape: Scrape, moved_sand: Bool) -> Bool {
  moved_sand or (raker == :artist and @shore.has_a_tine(scrape.rake, scrape.to, scrape.heading))
}

// Whether the pull that this raker has under way has become a stroke.
pub fn Journal.has_stroke_begun(self, raker: Raker) -> Bool {
  @under_way.get(raker) is some(k) and @entries[k].is_stroke
}

// Takes on the strokes of another journal and the waves that they've had, and keeps its own stones.
pub fn Journal.take_strokes_of(edit self, take other: Journal) {
  claim identical(@drawing().lines, other.drawing().lines)
  claim identical(@drawing().stones, (old self).drawing().stones)

  @spoil(:raking)
  @swells = other.swells
  @under_way = other.under_way
  @entries = other.entries
}

// ## Stones

// They're sorted, since it makes no difference which stone was set down first.
pub fn Journal.follow_stones(edit self, stones: Stones) {
  @spoil(:stones)
  @stones = stones.all
    .filter(stone => not stone.is_going)
    .map(stone => Pebble.of(stone, @shore))
    .sorted_by(pebble => (pebble.at.y, pebble.at.x, pebble.shape))
}

// ## The first tide

// It does nothing once the first tide has begun. `survived` is the page's figure.
pub fn Journal.begin_tide(edit self, swell: Swell, survived: Percent?) {
  claim if old @first_tide is :to_come {
    (@first_tide is :running(_, _)) == is_fair_start(old @swells, swell, survived)
  }

  if @first_tide is not :to_come { return }
  is_worn = @swells.any(other => other != swell) and (survived else 100) < least_unworn
  @first_tide = if is_worn { :spoiled(:worn) } else { :running(@drawing(), swell) }
}

// Either the drawing has had no waves but the tide's, or they've done it next to no harm.
pub spec fn is_fair_start(earlier: [Swell], swell: Swell, survived: Percent?) -> Bool {
  every other in earlier { other == swell } or if survived is some(figure) { figure >= 95 }
}

pub fn Journal.follow_waves(edit self, swell: Swell) {
  claim if old @first_tide is :running(_, chosen) and chosen != swell {
    @first_tide is :spoiled(:waves)
  } else {
    identical(@first_tide, old @first_tide)
  }

  if not @swells.has(swell) and @entries.any(entry => entry.is_stroke) { @swells.push(swell) }
  if @first_tide is :running(_, chosen) and chosen != swell { @spoil(:waves) }
}

fn Journal.spoil(edit self, fault: Fault) {
  if @first_tide is :running(_, _) { @first_tide = :spoiled(fault) }
}

pub fn Journal.end_tide(edit self, survived: Percent?) {
  @tides_ended += 1
  :running(drawing, swell) = @first_tide else return
  figure = survived else return @spoil(:nothing_drawn)
  @first_tide = :fair(Trial { drawing, swell, figure })
}

pub fn Journal.trial(self) -> Trial? {
  if @first_tide is :fair(trial) { trial } else { none }
}
