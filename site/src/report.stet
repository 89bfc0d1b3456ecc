// What the page says about the world.
import ./sketch { Sketch }
import ./survival { Percent }
import ./world { World }

// The grains are really counted, so that a viewer can see that the totals never change.
pub data Report {
  day: Int,
  is_low_tide: Bool,
  caption: Text,
  survived: Percent?,
  has_waiting: Bool,
  pale: Int,
  black: Int,
}

const gold_caption = "Low tide. What survived is lit in gold."

pub fn Report.of(world: World) -> Report {
  claim result.survived == world.findings.survived
  claim result.has_waiting == world.findings.has_waiting
  claim result.pale == world.bed.size() * 1600 and result.black == world.bed.size() * 400
  claim (result.caption == gold_caption)
    == (world.day.phase == :evening and world.findings.shows_gold())

  Report {
    day: world.day.number,
    is_low_tide: world.day.is_low_tide(),
    caption: caption(world),
    survived: world.findings.survived,
    has_waiting: world.findings.has_waiting,
    pale: world.bed.pale.sum(count => Int(count)),
    black: world.bed.black.sum(count => Int(count)),
  }
}

fn caption(world: World) -> Text {
  match world.day.phase {
    :morning if world.artist.is_raking_sketch() => "The artist is raking your sketch."
    :morning if not world.has_artist => "Drag to rake the sand, and then call the tide."
    :morning if world.artist.is_here() => "The artist is raking. Drag to add lines of your own."
    :morning => "Drag to rake the sand before the tide turns."
    :tide if world.day.progress() < 0.3 => "The tide is rising."
    :tide if world.day.progress() < 0.72 => "The waves rock the grains to and fro."
    :tide => "The tide is going out."
    :evening if world.findings.shows_gold() => gold_caption
    :evening if (world.findings.survived else 0) > 0 => "Low tide. Only faint traces are left."
    :evening => "Low tide. There are only ripples."
    :night => "A storm smooths the shore for tomorrow."
  }
}

// Why the day's first tide noted no figure for the sketch that the artist came to rake.
pub fn why_not_noted(world: World, sketch: Sketch) -> Str {
  if not sketch.fits(world.journal.shore) { return "part of the sketch fell off this shore" }
  if world.artist.was_stopped { return "the artist was stopped before she had finished" }
  match world.journal.first_tide {
    :spoiled(:worn) => "other waves had already worn the drawing"
    :spoiled(:raking) => "the sand was raked during the tide"
    :spoiled(:stones) => "a stone was set down or lifted during the tide"
    :spoiled(:waves) => "the waves were changed during the tide"
    :fair(trial) if trial.is_of(sketch) => "the sketch has been removed"
    else => "the strokes and stones weren't exactly the sketch's"
  }
}
