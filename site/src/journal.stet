// What has been done to the shore today. Each morning starts a new journal.
import ./rake { Scrape }
import ./sketch { Line, Pebble, Shore, Sketch }
import ./stones { Stones }

pub type Raker = artist | viewer

data Entry { raker: Raker, line: Line, has_moved_sand: Bool = false }

// The entries are in the order that their strokes began. The storm takes no stone from `stones`.
pub type Journal { pub readonly shore: Shore, entries: List<Entry> = [], stones: List<Pebble> = [] }

pub fn Journal.new(shore: Shore) -> Journal { Journal { shore } }

// Today's drawing, as Keep would save it.
pub fn Journal.drawing(self) -> Sketch {
  lines = @entries.filter(entry => entry.has_moved_sand).map(entry => entry.line)
  Sketch { shore: @shore, lines, stones: @stones }
}

pub fn Journal.follow_rake(edit self, raker: Raker, scrapes: [Scrape]) {
  for scrape in scrapes {
    (from, to) = (@shore.point_at(scrape.from), @shore.point_at(scrape.to))

    // A rake that was held down all night has no entry to go on with.
    var latest = @entries.find_last_where(entry => entry.raker == raker) else @entries.size
    if scrape.is_first or latest == @entries.size {
      latest = @entries.size
      @entries.push(Entry { raker, line: Line { rake: scrape.rake, start: from } })
    }

    edit entry = @entries[latest]
    entry.line.add_move(from, to)
    if scrape.moved_sand { entry.has_moved_sand = true }
  }
}

// They're sorted, since it makes no difference which stone was set down first.
pub fn Journal.follow_stones(edit self, stones: Stones) {
  @stones = stones.all
    .filter(stone => not stone.is_going)
    .map(stone => Pebble.of(stone, @shore))
    .sorted_by(pebble => (pebble.at.y, pebble.at.x, pebble.shape))
}
