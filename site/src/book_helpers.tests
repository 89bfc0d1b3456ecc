// Helpers for the tests that fill a book.
import ./book { Book, NoSuchSketch }
import ./sea { Swell }
import ./shores { run_tide }
import ./survival { Percent }
import ./world { World }

// These two do what the page does for K, and as a first tide ends.
pub fn keep_today(edit book: Book, world: World) {
  book.keep(world.journal.drawing(), world.journal.trial())
}

pub fn finish_tide(edit book: Book, edit world: World) -> Bool {
  run_tide(edit world)
  trial = world.journal.trial() else return false
  book.note(trial) catch NoSuchSketch {} { return false }
  true
}

// Under Calm, Gentle and Lively.
pub fn figures(book: Book, page: Int = 0) -> List<Percent?> {
  [Swell.calm, :gentle, :lively].map(swell => book.pages[page].figures.get(swell))
}

// ## What's saved

// These two spell out the text, and don't encode a Book, so that a change of format fails a test.
pub fn saved_pages(pages: [Text]) -> Text { `{"pages":[` + pages.join(",") + "]}" }

// A medium stroke on a strip, with its figure under Gentle. Places and moves are in 64ths of a
// cell.
pub fn saved_page(start: (Int, Int), moves: [(Int, Int)], figure: Int) -> Text {
  line = `{"rake":"medium","start":{"x":LEFT,"y":TOP},"moves":[MOVES]}`
    .replace("LEFT", "{start.0}")
    .replace("TOP", "{start.1}")
    .replace("MOVES", moves.map(((across, down)) => "[{across},{down}]").join(","))

  `{"sketch":{"shore":{"columns":120,"rows":376},"lines":[LINE],"stones":[]},"figures":[FIGURES]}`
    .replace("LINE", line)
    .replace("FIGURES", "[\"gentle\",{figure}]")
}
