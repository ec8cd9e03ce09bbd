// The page. It steps the world 60 times a second, and draws it on each frame.
import browser
import gpu
import graphics
import ./paint/picture { Painter }
import ./rules/clock
import ./world { World }

const tick_ms = 1000.0 / F64(clock.ticks_per_second)

var screen: HTMLCanvasElement? = none
var has_gpu: Bool? = none

// A browser may take its GPU away, as after a long sleep, and then have none for a while.
task find_gpu {
  loop {
    @has_gpu = await gpu.start()
    if @has_gpu == true {
      await gpu.lost()
      @has_gpu = none
    }

    await sleep(2s)
  }
}

task play {
  run while @has_gpu == true and @screen is some(canvas)

  var world = World(1)
  painter = Painter()
  var last_frame = await Window.next_frame(), unspent = tick_ms / 4.0
  loop {
    now = await Window.next_frame()

    // A hidden tab gets no frames, so the gap is limited.
    unspent += min(now - last_frame, 100.0)
    last_frame = now
    while unspent >= tick_ms {
      world.step()
      unspent -= tick_ms
    }

    graphics.resize_to_display(canvas)
    painter.draw(canvas, world)
  }
}

view Page() {
  <main>
    <canvas
      role="img"
      aria-label="Fireflies in the trees along a river"
      on.mount={@screen = element}
    ></canvas>
    if @has_gpu == false { <p>"This page needs WebGPU."</p> }
  </main>
}
