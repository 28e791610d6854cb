// The page, which runs a lamp and draws it on each frame.
import browser
import gpu
import graphics
import ./drawing/stage { Stage }
import ./rules/designs { Design }
import ./rules/lamp { ticks_per_second }

var screen: HTMLCanvasElement? = none
var has_gpu: Bool? = none

// A browser may take its GPU away, as after a long sleep, and then have none for a while.
task find_gpu {
  loop {
    @has_gpu = await gpu.start()
    if @has_gpu == true {
      await gpu.lost()
      @has_gpu = none
    }

    await sleep(2s)
  }
}

task play {
  run while @has_gpu == true and @screen is some(canvas)

  var lamp = Design.classic.build(1)
  scenery = Stage(lamp)
  var last_frame = await Window.next_frame(), ticks_owed = 0.0
  loop {
    now = await Window.next_frame()
    seconds = (now - last_frame) / 1000.0
    last_frame = now

    // A hidden tab gets no frames, so the gap is limited.
    ticks_owed += min(seconds, 0.1) * ticks_per_second
    while ticks_owed >= 1.0 {
      lamp.tick()
      ticks_owed -= 1.0
    }

    graphics.resize_to_display(canvas)
    scenery.draw(canvas, lamp, F32(seconds))
  }
}

view Page() {
  <main>
    <canvas
      id="lamp"
      role="img"
      aria-label="A glass lamp, in which colored wax rises and sinks"
      on.mount={@screen = element}
    ></canvas>
    if @has_gpu == false { <p>"This page needs a browser with WebGPU."</p> }
  </main>
}
