// The sketchbook's rules: what it keeps, and which figures it notes.
import json { Json }
import ./journal { Trial }
import ./sea { Swell }
import ./sketch { Sketch }
import ./stones { most_stones }
import ./survival { Percent }

pub const most_sketches = 8
pub const most_cells = 20_000

pub data Page { sketch: Sketch, figures: Map<Swell, Percent> = Map() }
  where 1 <= sketch.cells() <= most_cells and sketch.stones.size <= most_stones

// The oldest page is first.
pub type Book { pub readonly pages: List<Page> = [] } where pages.size <= most_sketches

pub Book is Json { is_saved = true }

pub fn Book.new() -> Book { Book {} }

pub type Refusal = no_stroke | already_kept | full | too_long

// `trial` is today's, if there was one.
pub fn Book.keep(edit self, take drawing: Sketch, trial: Trial?) {
  if drawing.cells() == 0 { fail Refusal.no_stroke }
  if @pages.any(page => page.sketch.is_same_drawing(drawing)) { fail Refusal.already_kept }
  if @pages.size >= most_sketches { fail Refusal.full }
  if drawing.cells() > most_cells { fail Refusal.too_long }
  var page = Page { sketch: drawing }
  if trial is some(today) { page.note(today) }
  @pages.push(page)
}

pub data NoSuchSketch {}

pub fn Book.note(edit self, trial: Trial) {
  k = @pages.find_where(page => trial.is_of(page.sketch)) else fail NoSuchSketch {}
  @pages[k].note(trial)
}

fn Page.note(edit self, trial: Trial) {
  if trial.is_of(@sketch) { @figures[trial.swell] = trial.figure }
}

// It goes by the sketch and not by its position, which another tab may have changed.
pub fn Book.remove(edit self, sketch: Sketch) { @pages.retain(page => page.sketch != sketch) }
