// What Undo goes back to. The artist and the waves may go on working a stroke's sand, so it can't
// just be put back. Each stroke leaves a fork instead: the shore without that stroke or any later
// one of the viewer's, where they do the same work as on the real one.
import ./artist { Motion }
import ./journal { Journal }
import ./ripples { Wash, Waves, is_water_work }
import ./sand { Bed, Flow, has_same_record, is_rake_work }
import ./sea { Swell }

pub const most_strokes = 10

pub data Fork { bed: Bed, journal: Journal }

// The oldest is first. `has_dropped` is whether a still older one made way for these.
pub type Forks { pub readonly all: List<Fork> = [], pub readonly has_dropped: Bool = false }
  claim @all.size <= 10

// Whether each is a shore of this one's shape, at the same stage of the tide.
pub spec fn Forks.are_of(self, bed: Bed) -> Bool {
  every fork in @all {
    fork.bed.columns == bed.columns
      and fork.bed.rows == bed.rows
      and fork.bed.strokes_wait == bed.strokes_wait
  }
}

pub fn Forks.new() -> Forks { Forks {} }

pub fn Forks.add(edit self, take fork: Fork) {
  claim is_added(old self, self, fork)

  if @all.size == most_strokes {
    _ = @all.remove(0)
    @has_dropped = true
  }

  @all.push(fork)
}

// It goes last, and the nine before it stay as they were.
pub spec fn is_added(before: Forks, after: Forks, fork: Fork) -> Bool {
  kept = min(before.all.size, 9)
  after.all.size == kept + 1 and identical(after.all[kept], fork) and every k in 0..kept {
    identical(after.all[k], before.all[before.all.size - kept + k])
  }
}

pub fn Forks.take_latest(edit self) -> Fork? { @all.pop() }

pub fn Forks.follow_artist(edit self, motions: [Motion]) {
  claim @all.size == old @all.size
  claim every k, fork in old @all { is_rake_work(fork.bed, @all[k].bed) }
  claim if motions.is_empty() {
    every k, fork in old @all { identical(@all[k].bed, fork.bed) }
  }

  for edit fork in @all { artist.carry_out(motions, edit fork.bed, edit fork.journal) }
}

pub fn Forks.follow_waves(edit self, swell: Swell) {
  claim @all.size == old @all.size
  claim every k, fork in old @all { identical(@all[k].bed, fork.bed) }

  for edit fork in @all { fork.journal.follow_waves(swell) }
}

// Each fork's sand has only been moved as water may move it, and its record is as it was.
pub spec fn is_washed(before: Forks, after: Forks, flows: [Flow]) -> Bool {
  after.all.size == before.all.size and every k, fork in before.all {
    is_water_work(fork.bed, after.all[k].bed, flows) and has_same_record(fork.bed, after.all[k].bed)
  }
}

// Rocks the real bed for one step, and each fork's with it. Most strokes are on dry sand, so a fork
// seldom needs more than a copy of what the water did to the next.
pub fn Forks.rock_with(edit self, edit bed: Bed, flows: [Flow], waves: Waves, step: u32) {
  proved require flows.size == bed.size() and @are_of(bed)
  claim is_water_work(old bed, bed, flows) and has_same_record(old bed, bed)
  claim is_washed(old self, self, flows) and @are_of(bed)

  if @all.is_empty() { return ripples.rock(edit bed, flows, waves, step) }
  cells = ripples.shallow_cells(flows, bed.columns, waves)
  var wash = Wash.of(edit bed, cells, flows, waves, step)
  for k in reverse 0..@all.size {
    edit fork = @all[k]
    if not wash.repeat(edit fork.bed, flows) {
      wash = Wash.of(edit fork.bed, cells, flows, waves, step)
    }
  }
}
