// Shows where the drawing has survived.
import graphics { Frame, Texture }
import shading { Rgb, Rgba, Vec2, rgb, smoothstep, transparent, vec2 }
import ./patch_grid { Grid, patch_side }
import ./sand { Bed }
import ./survival { Percent }

const gold = rgb(1.0, 0.46, 0.06)
const frost = rgb(0.5, 0.8, 1.3)
const chalk = rgb(2.6, 2.6, 2.6)

// A survey of the shore, in the form that the shaders read. `relief` is how far above level the
// rake left each cell, and `waiting_relief` is the same for the strokes that don't count yet.
// `kept` is from 0.0 to 1.0 for each patch.
pub type Findings {
  pub readonly survived: Percent?,
  pub readonly has_waiting: Bool,
  relief: List<i16>,
  waiting_relief: List<i16>,
  kept: List<F32>,
  columns: sand.Side,
  rows: sand.Side,
  grid: Grid,
}

// The figure on the page and the gold in each patch are the survey's.
pub spec fn Findings.are_of(self, bed: Bed) -> Bool {
  any survey: survival.Survey {
    survival.is_survey_of(bed, survey)
      and @has_waiting == any left in bed.waiting { left is not none }
      and @survived == survey.whole
      and identical(@kept, survey.patches.map(percent => F32(percent) / 100))
  }
}

pub fn Findings.of(bed: Bed) -> Findings {
  claim result.are_of(bed)

  // The gold and the outline follow the record, and not the sand as it is now.
  claim is_relief_of(bed.drawing, result.relief)
  claim is_relief_of(bed.waiting, result.waiting_relief)

  survey = survival.survey(bed)
  Findings {
    survived: survey.whole,
    has_waiting: bed.waiting.any(left => left is not none),
    relief: relief_of(bed.drawing),
    waiting_relief: relief_of(bed.waiting),
    kept: survey.patches.map(percent => F32(percent) / 100),
    columns: bed.columns,
    rows: bed.rows,
    grid: bed.grid,
  }
}

spec fn is_relief_of(record: [i32?], relief: [i16]) -> Bool {
  relief.size == record.size and every cell, left in record {
    relief[cell] + sand.level == min(left else sand.level, sand.level + 9999)
  }
}

fn relief_of(record: [i32?]) -> List<i16> {
  record.map(left => i16(min((left else sand.level) - sand.level, 9999)))
}

// A patch that has kept a quarter gets a fifth of the full gold, which is about the least that
// shows.
pub fn Findings.shows_gold(self) -> Bool { @kept.any(share => share >= 0.25) }

pub type Traces { relief: Texture, kept: Texture, size: Vec2 }

pub fn Traces.of(edit frame: Frame, findings: Findings) -> Traces {
  (columns, rows) = (findings.columns, findings.rows)
  (across, down) = (findings.grid.across, findings.grid.down)
  (counted, waiting) = (findings.relief[..], findings.waiting_relief[..])
  shares = findings.kept[..]
  relief = frame.render_to_texture(columns, rows, transparent, (edit pass) => {
    pass.fill(pixel => {
      cell = pixel.row() * columns + pixel.column()
      raked = raked_share(counted, columns, rows, pixel.column(), pixel.row())
      rgb(F32(counted[cell]) / 500, F32(waiting[cell]) / 500, raked)
    })
  })

  kept = frame.render_to_texture(across, down, transparent, (edit pass) => {
    pass.fill(pixel => rgb(shares[pixel.row() * across + pixel.column()], 0, 0))
  })

  Traces { relief, kept, size: vec2(F32(columns), F32(rows)) }
}

// How much of the sand within two cells of this one is furrow or bank, from 0.0 to 1.0. Where the
// two meet the sand is level, so one cell alone can't tell.
fn raked_share(relief: [i16], columns: sand.Side, rows: sand.Side, x: Int, y: Int) -> F32 {
  var raked: F32 = 0, all: F32 = 0
  for dy in -2..=2 {
    for dx in -2..=2 {
      cell = (y + dy).clamp(0, rows - 1) * columns + (x + dx).clamp(0, columns - 1)
      weight = max(F32(7 - dx * dx - dy * dy), 0)
      raked += min(F32(relief[cell]).abs() / 100, 1) * weight
      all += weight
    }
  }

  raked / all
}

// About 1.0 on top of a bank that the rake left, and -1.0 on the floor of a furrow. x is for the
// strokes that count, and y for those that wait.
fn Traces.relief_at(self, at: Vec2) -> Vec2 { @relief.sample((at + 0.5) / @size).rg() }

// It's 1.0 in the lines that count, and fades to 0.0 down the far side of their banks.
fn Traces.raked_at(self, at: Vec2) -> F32 {
  smoothstep(0.15, 0.85, @relief.sample((at + 0.5) / @size).b)
}

fn Traces.kept_at(self, at: Vec2) -> F32 {
  covered = vec2(F32(@kept.width), F32(@kept.height)) * patch_side
  smoothstep(0.15, 0.5, @kept.sample((at + 0.5) / covered).r)
}

// The low sun gilds the lines that have survived, most of all their banks, and leaves the rest of
// the shore a little dim. A patch is square, so its share only goes to the sand that was raked.
// `strength` runs from 0.0 to 1.0, and `height` is the sand's.
pub fn Traces.gild(self, color: Rgb, at: Vec2, height: F32, strength: F32) -> Rgb {
  kept = @kept_at(at) * @raked_at(at)
  ridge = smoothstep(0, 0.6, @relief_at(at).x) * smoothstep(0, 0.7, height) * kept
  lit = color * rgb(0.7, 0.72, 0.8).mix(rgb(1.05, 0.95, 0.7), kept) + gold * (ridge * 1.2)
  color.mix(lit, strength)
}

// The rake's own lines: gold where they've survived, frosty where they're lost, and white over both
// while they wait for the tide.
pub fn Traces.outline_at(self, at: Vec2) -> Rgba {
  furrows = @relief_at(at).map(relief => smoothstep(-0.3, -0.62, relief))
  furrow = max(furrows.x, furrows.y)
  frost
    .mix(gold * 1.8, @kept_at(at))
    .mix(chalk, furrows.y / max(furrow, 0.001))
    .with_alpha(furrow * 0.9)
}
