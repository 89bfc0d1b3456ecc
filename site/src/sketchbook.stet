// The viewer's sketchbook, as it's saved in the browser.
import json
import page
import storage
import widgets/dialog
import ./book { Book, NoSuchSketch, Refusal }
import ./notices
import ./report
import ./sketch { Sketch }
import ./world { World }

// This area outlasts a crash of the browser.
const area = page.StorageArea.unsent
const saved_key = "sketchbook"
const unread_key = "sketchbook.unread"

// It's none if what's saved can't be read.
pub var saved: Book? = read(Storage.get(area, saved_key))
pub var is_open = false

live other_tabs = storage.watch(saved_key, on.outside_change: read_again())

fn read(text: Str?) -> Book? { json.try_decode<Book>(text else return Book()) }

fn read_again() { @saved = read(Storage.get(area, saved_key)) }

data CantSave {}

// Makes a change to the newest saved book, or else fails and changes nothing. A `storage.slot`
// would show a change that it couldn't save, and save it later.
fn change<E>(make_change: pure fn(edit Book) fails E) {
  text = Storage.get(area, saved_key)
  found = read(text)
  var changed = found else Book()
  make_change(edit changed)

  // What can't be read may be a newer page's, so it's put aside and not lost.
  if found is none and not Storage.set(area, unread_key, text) { fail CantSave {} }
  if not Storage.set_if_unchanged(area, saved_key, text, json.encode(changed)) { fail CantSave {} }
  @saved = changed
}

pub fn toggle() { @is_open = not @is_open }

pub fn close() { @is_open = false }

const cant_save = "this browser can't save, and its storage may be full"

table why_not_kept(refusal: Refusal) -> Text {
  :no_stroke    => "there's no stroke in the sand today"
  :already_kept => "this drawing is already kept"
  :full         => "the sketchbook has {book.most_sketches} sketches, so remove one first"
  :too_long     => "the strokes total over {book.most_cells.with_commas()} cells"
}

pub fn keep(world: World) {
  (drawing, trial) = (world.journal.drawing(), world.journal.trial())
  change((edit it) => it.keep(drawing, trial)) catch e {
    why: Text = match e {
      Refusal(refusal) => why_not_kept(refusal)
      CantSave(_) => cant_save
    }

    return notices.show("Not kept: {why}.")
  }

  notices.show("Kept in the sketchbook.", kind: :success)
}

pub action ask_to_remove(take sketch: Sketch, number: Int) {
  skip if running

  is_sure = await dialog.confirm(
    "Remove sketch {number}?",
    detail: "Its figures go with it, and it can't be brought back.",
    accept: "Yes, remove it",
    decline: "No",
    is_destructive: true,
  )

  if is_sure { remove(sketch) }
}

fn remove(sketch: Sketch) {
  change((edit it) => it.remove(sketch)) catch CantSave {} {
    notices.show("Not removed: {cant_save}.")
  }
}

// ## Noting a trial

var has_judged = false

// What the day's first evening says of its tide, if there's anything to say.
pub var verdict: Text? = none

// Call this after each frame's steps, so that no evening is missed.
pub fn follow(world: World) {
  is_first_evening = world.day.phase == :evening and world.journal.tides_ended == 1
  if is_first_evening == @has_judged { return }
  @has_judged = is_first_evening
  @verdict = if is_first_evening { judge(world) } else { none }
}

fn judge(world: World) -> Text? {
  trial = world.journal.trial() else return not_noted(world)
  change((edit it) => it.note(trial)) catch e {
    return match e {
      NoSuchSketch(_) => not_noted(world)
      CantSave(_) => "Not noted: {cant_save}."
    }
  }

  "Noted in the sketchbook."
}

fn not_noted(world: World) -> Text? {
  world.sketch.map(sketch => "Not noted: {report.why_not_noted(world, sketch)}.")
}
