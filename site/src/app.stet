// The page: it passes input to the world, steps it 60 times a second, and draws it on each frame.
import browser
import gpu
import graphics
import shading { Vec2, vec2 }
import widgets/dialog
import widgets/toasts
import widgets/tooltips
import ./book { Book }
import ./book_look
import ./controls
import ./journal { Journal }
import ./panels
import ./picture
import ./pointer
import ./report { Report }
import ./ring
import ./ripples { Wash }
import ./sand { Bed }
import ./sketchbook
import ./toolbar
import ./world { World }
import ./zoom

// Nothing on the page touches the sand or its record but a rake, Undo, the call of the tide and the
// world's step, whose claims say what they can do.
claim never uses Bed.rake except [World.pull_rake, World.give_head_start, World.step]
claim never uses Bed.carry except [World.step]
claim never uses Bed.carry except [ripples.rock]
claim never uses Bed.set_shallows except [Wash.repeat]
claim never uses Wash.repeat except [World.step]
claim never uses Bed.set_ceilings except [World.step]
claim never uses Bed.cap_touched except [World.pull_rake]
claim never uses Bed.make_strokes_wait except [World.step]
claim never uses Bed.count_strokes except [World.call_tide]
claim never uses Bed.forget_drawing except [World.step]
claim never uses Bed.flat except [World.new]

// Only the world says when a tide begins and ends. A sketch is only removed after a yes, and
// nothing is saved but through the book's own methods.
claim never uses Journal.begin_tide except [World.call_tide, World.step]
claim never uses Journal.end_tide except [World.step]
claim never uses Book.remove except [sketchbook.remove]
claim before sketchbook.remove(_) { dialog.confirm returned true }
claim never uses Storage.set except [sketchbook.keep, sketchbook.follow, sketchbook.remove]

var screen: HTMLCanvasElement? = none
var has_gpu: Bool? = none
var latest: Report? = none

// It's drawn before any widget draws an id, so that adding one doesn't give the tests another
// shore.
var seed = u16(Random.below(65_536))

fn size_of(canvas: HTMLCanvasElement) -> Vec2 {
  vec2(F32(max(canvas.client_width, 1)), F32(max(canvas.client_height, 1)))
}

// A browser may take its GPU away, as after a long sleep, and then have none for a while.
task find_gpu {
  loop {
    @has_gpu = await gpu.start()
    if @has_gpu == true {
      await gpu.lost()
      @has_gpu = none
    }

    await sleep(2s)
  }
}

task play {
  run while @screen is some(canvas)

  var last_frame = await Window.next_frame(), unspent = world.step_seconds / 4
  var shore = World.for_window(size_of(canvas), @seed)
  shore.give_head_start()
  var report_due = 0.0
  loop {
    now = await Window.next_frame()
    elapsed = F32(now - replace(edit last_frame, now)) / 1000
    controls.apply(edit shore, size_of(canvas))
    if @has_gpu != true { continue }

    // Steps are all the same length. A hidden tab gets no frames, so the gap is limited. A
    // fast screen has frames with no step in them, and those needn't be drawn.
    unspent = min(unspent + elapsed, 3.25 * world.step_seconds)
    if unspent < world.step_seconds { continue }
    while unspent >= world.step_seconds {
      shore.step()
      unspent -= world.step_seconds
    }

    sketchbook.follow(shore)
    if now >= report_due {
      @latest = Report.of(shore)
      report_due = now + 250
    }

    graphics.resize_to_display(canvas, most_pixels: 2_600_000)
    picture.draw(shore, canvas, controls.shows_outline)
  }
}

view Page() {
  <main
    class.zoomed={zoom.is_zoomed}
    on.keydown={toolbar.press_key(event)}
    on.keyup={ring.release_key(event)}
  >
    <canvas
      id="shore"
      role="application"
      tabindex="0"
      aria-label="A sandy shore from above, with the sea at the top. Drag to rake it, or use the arrow keys and Space."
      on.mount={@screen = element}
      on.pointerdown={pointer.press(event)}
      on.pointermove={pointer.drag(event)}
      on.pointerup={pointer.release(event)}
      on.pointercancel={pointer.release(event)}
      on.keydown.space.prevent={ring.press_space(event)}
      on.blur={ring.put_away()}
    ></canvas>
    <ring.Ring/>
    if @latest is some(latest) {
      <div class="bar top">
        <panels.Heading report={latest} verdict={sketchbook.verdict}/>
        <panels.Tally report={latest}/>
      </div>
      <toolbar.Toolbar is_low_tide={latest.is_low_tide}/>
    }
    if sketchbook.is_open {
      <book_look.OpenBook
        is_low_tide={@latest?.is_low_tide == true}
        on.rake_again={controls.send(:rake_again(value))}
        on.keydown={toolbar.press_key_in_book(event)}
      />
    }
    if @has_gpu == false { <p class="needs-gpu">"This page needs WebGPU."</p> }
    <dialog.ConfirmDialog/>
    <toasts.ToastList/>
    <tooltips.Tooltips/>
  </main>
}
