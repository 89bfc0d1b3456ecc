// Shows where the drawing has survived.
import graphics { Frame, Texture }
import shading { Rgb, Rgba, Vec2, rgb, smoothstep, transparent, vec2 }
import ./sand { Bed }
import ./survival { Percent }

const gold = rgb(1.0, 0.46, 0.06)
const frost = rgb(0.5, 0.8, 1.3)

// A survey of the shore, in the form that the shaders read. `relief` is how far above level the
// rake left each cell, and `kept` is from 0.0 to 1.0 for each patch.
pub type Findings {
  pub readonly survived: Percent?,
  relief: List<i16>,
  kept: List<F32>,
  columns: sand.Side,
  rows: sand.Side,
}

// The figure on the page and the gold in each patch are the survey's.
pub spec fn Findings.are_of(self, bed: Bed) -> Bool {
  any survey: survival.Survey {
    survival.is_survey_of(bed, survey)
      and @survived == survey.whole
      and identical(@kept, survey.patches.map(percent => F32(percent) / 100))
  }
}

pub fn Findings.of(bed: Bed) -> Findings {
  claim result.are_of(bed)

  // The gold and the outline follow the record, and not the sand as it is now.
  claim result.relief.size == bed.size() and every cell, left in bed.drawing {
    result.relief[cell] + sand.level == min(left else sand.level, sand.level + 9999)
  }

  survey = survival.survey(bed)
  Findings {
    survived: survey.whole,
    relief: bed.drawing.map(left => i16(min((left else sand.level) - sand.level, 9999))),
    kept: survey.patches.map(percent => F32(percent) / 100),
    columns: bed.columns,
    rows: bed.rows,
  }
}

// A patch that has kept a quarter gets a fifth of the full gold, which is about the least that
// shows.
pub fn Findings.shows_gold(self) -> Bool { @kept.any(share => share >= 0.25) }

pub type Traces { relief: Texture, kept: Texture, size: Vec2 }

pub fn Traces.of(edit frame: Frame, findings: Findings) -> Traces {
  (columns, rows) = (findings.columns, findings.rows)
  (across, down) = (columns.ceil_div(survival.patch_side), rows.ceil_div(survival.patch_side))
  (heights, shares) = (findings.relief[..], findings.kept[..])
  relief = frame.render_to_texture(columns, rows, transparent, (edit pass) => {
    pass.fill(pixel => rgb(F32(heights[pixel.row() * columns + pixel.column()]) / 500, 0, 0))
  })

  kept = frame.render_to_texture(across, down, transparent, (edit pass) => {
    pass.fill(pixel => rgb(shares[pixel.row() * across + pixel.column()], 0, 0))
  })

  Traces { relief, kept, size: vec2(F32(columns), F32(rows)) }
}

// About 1.0 on top of a bank that the rake left, and -1.0 on the floor of a furrow.
fn Traces.relief_at(self, at: Vec2) -> F32 { @relief.sample((at + 0.5) / @size).r }

fn Traces.kept_at(self, at: Vec2) -> F32 {
  covered = vec2(F32(@kept.width), F32(@kept.height)) * survival.patch_side
  smoothstep(0.15, 0.5, @kept.sample((at + 0.5) / covered).r)
}

// The low sun gilds the banks that have survived, and leaves the rest of the shore a little dim.
// `strength` runs from 0.0 to 1.0, and `height` is the sand's.
pub fn Traces.gild(self, color: Rgb, at: Vec2, height: F32, strength: F32) -> Rgb {
  kept = @kept_at(at)
  ridge = smoothstep(0, 0.6, @relief_at(at)) * smoothstep(0, 0.7, height) * kept
  lit = color * rgb(0.7, 0.72, 0.8).mix(rgb(1.05, 0.95, 0.7), kept) + gold * (ridge * 1.2)
  color.mix(lit, strength)
}

// The rake's own lines: gold where they've survived, and frosty where they're lost.
pub fn Traces.outline_at(self, at: Vec2) -> Rgba {
  furrow = smoothstep(-0.3, -0.62, @relief_at(at))
  frost.mix(gold * 1.8, @kept_at(at)).with_alpha(furrow * 0.9)
}
