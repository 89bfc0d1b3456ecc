// The open sketchbook.
import icons { Icon }
import widgets/dialog
import ./book { Page }
import ./rake { Rake }
import ./sea { Swell }
import ./sketch { Line, Shore, Sketch }
import ./sketchbook

const listed_waves: List<(Swell, Text)> = [
  (:calm, "Calm"), (:gentle, "Gentle"), (:lively, "Lively"),
]

pub view OpenBook(is_low_tide: Bool, on.rake_again: Sketch, ...dialog) {
  <dialog.Dialog class="book" aria-labelledby="book-title" on.close={sketchbook.close()} ...>
    <header>
      <h2 id="book-title">"Your sketchbook"</h2>
      <button class="ghost icon" aria-label="Close" on.click={sketchbook.close()}>
        <Icon name={icons.x}/>
      </button>
    </header>
    match sketchbook.saved {
      none => <p>"What was saved couldn't be read, so the book is empty."</p>
      some(saved) if saved.pages.is_empty() => <p>
        "The book is empty. Keep a drawing, and you can try it under other waves."
      </p>
      some(saved) => {
        <ol>
          for k, page in saved.pages key k {
            <Card
              page={page}
              number={k + 1}
              is_low_tide={is_low_tide}
              on.rake_again={on.rake_again(page.sketch)}
            />
          }
        </ol>
        if not is_low_tide { <p>"A sketch can only be raked again at low tide."</p> }
      }
    }
  </dialog.Dialog>
}

view Card(page: Page, number: Int, is_low_tide: Bool, on.rake_again) {
  <li>
    <h3 id="sketch-{number}">"Sketch {number}"</h3>
    <Thumbnail sketch={page.sketch}/>
    <dl>
      for k, (swell, label) in listed_waves key k {
        <div>
          <dt>{label}</dt>
          <dd>
            if page.figures.get(swell) is some(figure) { "{figure}%" } else { "–" }
          </dd>
        </div>
      }
    </dl>
    <div role="group" aria-labelledby="sketch-{number}">
      <button disabled={not is_low_tide} on.click={on.rake_again()}>"Rake again"</button>
      <button class="ghost" on.click={sketchbook.ask_to_remove(page.sketch, number)}>
        "Remove"
      </button>
    </div>
  </li>
}

// It's measured in cells, as the sketch's own shore was. The style sheet gives a tall one more
// room.
view Thumbnail(sketch: Sketch) {
  (shore, marks) = (sketch.shore, sketch.marks())
  counts = "{sketch.lines.size.with_noun("stroke", "strokes")} and {sketch.stones.size.with_noun("stone", "stones")}"

  <svg
    viewBox="0 0 {shore.columns} {shore.rows}"
    role="img"
    aria-label={counts}
    style.--tallness={F64(shore.rows) / F64(shore.columns)}
  >
    <svg width={shore.columns} height={shore.rows}>
      <rect width={shore.columns} height={shore.rows}/>
      for rake in Rake.all {
        lines = marks.filter(line => line.rake == rake)
        if not lines.is_empty() {
          <path
            d={lines.map(line => outline(line, shore)).join("")}
            stroke-width={F32(rake.tines) * rake.spacing * 0.55}
          />
        }
      }

      for k, stone in sketch.stones key k {
        at = shore.place_of(stone.at)
        <circle cx={at.x} cy={at.y} r="11"/>
      }
    </svg>
  </svg>
}

// Every fourth point is enough for so small a picture.
fn outline(line: Line, shore: Shore) -> Text {
  points = line.points()
  var path = "M"
  for k, point in points {
    if k % 4 != 0 and k != points.size - 1 { continue }
    at = shore.place_of(point)
    path += "{at.x.to_fixed(0)},{at.y.to_fixed(0)} "
  }

  path
}
