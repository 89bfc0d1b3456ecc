// The sketchbook's rules: what it keeps, and which figures it notes.
import json { Json }
import ./journal { Trial }
import ./sea { Swell }
import ./sketch { Sketch }
import ./stones { most_stones }
import ./survival { Percent }

pub const most_sketches = 8
pub const most_cells = 20_000

pub data Page { sketch: Sketch, figures: Map<Swell, Percent> = Map() }
  where 1 <= sketch.cells() <= most_cells and sketch.stones.size <= most_stones

// The oldest page is first.
pub type Book { pub readonly pages: List<Page> = [] } where pages.size <= most_sketches
  // Nothing but Remove loses, alters or reorders a sketch.
  claim every method except [remove] {
    @pages.size >= old @pages.size
      and every k, page in old @pages { identical(@pages[k].sketch, page.sketch) }
  }

pub Book is Json { is_saved = true }

pub fn Book.new() -> Book { Book {} }

pub type Refusal = no_stroke | already_kept | full | too_long

// `trial` is today's, if there was one.
pub fn Book.keep(edit self, drawing: Sketch, trial: Trial?) {
  spec is_new = every page in old @pages { not page.sketch.is_same_drawing(drawing) }
  spec cells = drawing.lines.sum(line => line.moves.size)
  claim succeeds == (1 <= cells <= 20_000 and is_new and old @pages.size < 8)
  claim if fails { identical(self, old self) }
  claim if succeeds {
    @pages.size == old @pages.size + 1
      and identical(@pages[..old @pages.size], old @pages[..])
      and identical(@pages[old @pages.size].sketch, drawing)
      and is_noted(Map(), @pages[old @pages.size], trial)
  }

  if drawing.cells() == 0 { fail Refusal.no_stroke }
  if @pages.any(page => page.sketch.is_same_drawing(drawing)) { fail Refusal.already_kept }
  if @pages.size >= most_sketches { fail Refusal.full }
  if drawing.cells() > most_cells { fail Refusal.too_long }
  var page = Page { sketch: drawing }
  if trial is some(today) { page.note(today) }
  @pages.push(page)
}

// If the trial is of this page's sketch, its figure is listed under its waves. No other changes.
spec fn is_noted(before: Map<Swell, Percent>, after: Page, trial: Trial?) -> Bool {
  every swell: Swell {
    if trial is some(today) and today.is_of(after.sketch) and today.swell == swell {
      after.figures.get(swell) == today.figure
    } else {
      after.figures.get(swell) == before.get(swell)
    }
  }
}

pub data NoSuchSketch {}

pub fn Book.note(edit self, trial: Trial) {
  claim succeeds == any page in old @pages { trial.is_of(page.sketch) }
  claim @pages.size == old @pages.size
  claim every k, page in old @pages { is_noted(page.figures, @pages[k], trial) }

  if not @pages.any(page => trial.is_of(page.sketch)) { fail NoSuchSketch {} }
  for edit page in @pages { page.note(trial) }
}

fn Page.note(edit self, trial: Trial) {
  if trial.is_of(@sketch) { @figures[trial.swell] = trial.figure }
}

// It goes by the sketch and not by its position, which another tab may have changed.
pub fn Book.remove(edit self, sketch: Sketch) {
  claim identical(@pages, (old @pages).filter(page => page.sketch != sketch))

  @pages.retain(page => page.sketch != sketch)
}
