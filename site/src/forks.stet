// What Undo goes back to. The artist and the waves may go on working a stroke's sand, so it can't
// just be put back. Each stroke leaves a fork instead: the shore without that stroke or any later
// one of the viewer's, where they do the same work as on the real one.
import ./journal { Journal }
import ./rake { Scrape }
import ./ripples { Wash, Waves }
import ./sand { Bed, Flow }

pub const most_strokes = 10

pub data Fork { bed: Bed, journal: Journal }

// The oldest is first. `has_dropped` is whether a still older one made way for these.
pub type Forks { pub readonly all: List<Fork> = [], pub readonly has_dropped: Bool = false }

pub fn Forks.new() -> Forks { Forks {} }

pub fn Forks.add(edit self, take fork: Fork) {
  if @all.size == most_strokes {
    _ = @all.remove(0)
    @has_dropped = true
  }

  @all.push(fork)
}

pub fn Forks.take_latest(edit self) -> Fork? { @all.pop() }

pub fn Forks.follow_artist(edit self, scrapes: [Scrape]) {
  for edit fork in @all {
    var made = List<Scrape>()
    for scrape in scrapes { made.push(scrape.dig(edit fork.bed)) }
    fork.journal.follow_rake(:artist, made)
  }
}

// Rocks the real bed for one step, and each fork's with it. Most strokes are on dry sand, so a fork
// seldom needs more than a copy of what the water did to the next.
pub fn Forks.rock_with(edit self, edit bed: Bed, flows: [Flow], waves: Waves, step: u32) {
  if @all.is_empty() { return ripples.rock(edit bed, flows, waves, step) }
  cells = ripples.shallow_cells(flows, bed.columns, waves)
  var wash = Wash.of(edit bed, cells, flows, waves, step)
  for k in reverse 0..@all.size {
    edit fork = @all[k]
    if not wash.repeat(edit fork.bed) { wash = Wash.of(edit fork.bed, cells, flows, waves, step) }
  }
}
