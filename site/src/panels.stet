// The words that lie over the picture.
import ./report { Report }

pub view Heading(report: Report, verdict: Text?) {
  <header class="panel heading">
    <h1>"Raked Lines, Rising Tide"</h1>
    <p role="status">"Day {report.day}. {report.caption}"</p>
    <p class="verdict" role="status">{verdict else ""}</p>
  </header>
}

pub view Tally(report: Report) {
  <aside class="panel tally">
    <p class="survival">
      if report.survived is some(percent) {
        <strong>"{percent}%"</strong>
        " of the drawing survives"
      } else if report.has_waiting {
        "Your lines are waiting for the tide"
      } else {
        "Nothing is drawn yet"
      }
    </p>
    <p class="grains">
      "{report.pale.with_commas()} pale and {report.black.with_commas()} black grains"
    </p>
  </aside>
}
