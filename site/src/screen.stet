// Finds the GPU, and draws the lamp and its ribbon with it.
import browser
import gpu
import graphics
import ./drawing/braid
import ./drawing/stage { Stage }
import ./settings { Settings }
import ./workshop { Workshop }

// It's none while the GPU is being looked for.
pub var has_gpu: Bool? = none

var lamp_canvas: HTMLCanvasElement? = none
var ribbon_canvas: HTMLCanvasElement? = none

// Only the scenery is on the GPU, so a lamp outlasts the loss of it.
var scenery: Stage? = none

pub fn show_lamp_on(canvas: HTMLCanvasElement) { @lamp_canvas = canvas }

pub fn show_ribbon_on(canvas: HTMLCanvasElement) { @ribbon_canvas = canvas }

// A browser may take its GPU away, as after a long sleep, and then have none for a while. This
// never returns, and calls `on_loss` each time, just before `has_gpu` changes.
pub fn hold_gpu(on_loss: fn()) {
  loop {
    @has_gpu = await gpu.start()
    if @has_gpu == true {
      await gpu.lost()
      @scenery = none
      on_loss()
      @has_gpu = none
    }

    await sleep(2s)
  }
}

pub fn draw(shop: Workshop, chosen: Settings, seconds: F64) {
  if @scenery?.outline != shop.lamp.outline { @scenery = Stage(shop.lamp) }
  if @lamp_canvas is some(canvas) and @scenery is some(ready) {
    graphics.resize_to_display(canvas)
    ready.draw(canvas, shop, chosen, F32(seconds))
  }

  if @ribbon_canvas is some(canvas) {
    graphics.resize_to_display(canvas)
    braid.draw(canvas, shop.ribbon, shop.top_of_ribbon(chosen), shop.watched_blob(chosen)?.id)
  }
}
