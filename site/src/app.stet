// The page. It steps the game as time passes, and draws it on each frame.
import browser
import gpu
import graphics
import ./rules/flow
import ./rules/game { Game }
import ./scene/camera { Camera }
import ./scene/scene { Scene }

const steps_per_second = 30.0

var screen: HTMLCanvasElement? = none
var has_gpu: Bool? = none

// A browser may take its GPU away, as after a long sleep, and then have none for a while.
task find_gpu {
  loop {
    @has_gpu = await gpu.start()
    if @has_gpu == true {
      await gpu.lost()
      @has_gpu = none
    }

    await sleep(2s)
  }
}

task play {
  run while @has_gpu == true and @screen is some(canvas)

  var playing = Game(:sabrina), picture = Scene(), eye = Camera()
  playing.let_sea_in()
  var last_frame = await Window.next_frame(), steps_due = 0.0
  loop {
    now = await Window.next_frame()

    // A hidden tab gets no frames, so the gap is limited.
    seconds = min((now - last_frame) / 1000, 0.25)
    last_frame = now
    steps_due += seconds * steps_per_second
    while steps_due >= 1 {
      playing.step()
      steps_due -= 1
    }

    graphics.resize_to_display(canvas, 2_600_000)
    eye.resize(F64(canvas.client_width), F64(canvas.client_height))
    if playing.crew.leader() is some(place) {
      eye.chase(place, seconds)
    } else {
      eye.pull_back(seconds)
    }

    picture.update(playing, seconds, seconds * steps_per_second * flow.step_seconds, steps_due)
    picture.draw(canvas, eye)
  }
}

view Page() {
  <main>
    <canvas
      role="img"
      aria-label="An estuary, seen from above"
      on.mount={@screen = element}
    ></canvas>
    if @has_gpu == false { <p>"This page needs WebGPU."</p> }
  </main>
}
