// Undo as the page does it, with a notice whenever it takes nothing back.
import ./forks
import ./notices
import ./world { CantUndo, World }

table why_not_undone(reason: CantUndo) -> Text {
  :sea_is_in    => "Undo only works at low tide"
  :no_stroke    => "you have no stroke from this low tide"
  :too_far_back => "Undo only reaches your last {forks.most_strokes} strokes"
}

pub fn take_back(edit world: World) {
  // Undo never changes what's in the sketchbook, since every change to that is saved first.
  claim never uses Storage

  world.undo() catch reason {
    notices.show("Nothing taken back: {why_not_undone(reason)}.")
  }
}
