// The page. It steps the world 60 times a second, and draws it on each frame.
import browser
import gpu
import graphics
import shading { Vec2, vec2 }
import ./paint/camera
import ./paint/picture { Painter }
import ./rules/clock
import ./world { World }

const tick_ms = 1000.0 / F64(clock.ticks_per_second)

var screen: HTMLCanvasElement? = none
var has_gpu: Bool? = none

// What the player has asked for since the last frame.
type Command = tap | carry_to(Vec2)

var commands: List<Command> = []
var is_carrying = false

fn carry(event: PointerEvent) {
  window_size = vec2(F32(event.width), F32(event.height)).max(vec2(1, 1))
  uv = vec2(F32(event.x), F32(event.y)) / window_size
  @commands.push(:carry_to(camera.place_under(uv, window_size.x / window_size.y)))
}

fn obey(edit world: World, command: Command) {
  match command {
    :tap => world.lantern.tap()
    :carry_to(place) => world.lantern.carry_to(place)
  }
}

// A browser may take its GPU away, as after a long sleep, and then have none for a while.
task find_gpu {
  loop {
    @has_gpu = await gpu.start()
    if @has_gpu == true {
      await gpu.lost()
      @has_gpu = none
    }

    await sleep(2s)
  }
}

task play {
  run while @has_gpu == true and @screen is some(canvas)

  var world = World(1)
  painter = Painter()
  var last_frame = await Window.next_frame(), unspent = tick_ms / 4.0
  loop {
    now = await Window.next_frame()

    // A hidden tab gets no frames, so the gap is limited.
    unspent += min(now - last_frame, 100.0)
    last_frame = now
    for command in replace(edit @commands, []) { obey(edit world, command) }

    while unspent >= tick_ms {
      world.step()
      unspent -= tick_ms
    }

    graphics.resize_to_display(canvas)
    painter.draw(canvas, world)
  }
}

view Page() {
  <main>
    <canvas
      role="img"
      aria-label="Fireflies in the trees along a river"
      on.mount={@screen = element}
      on.pointerdown={
        @is_carrying = true
        carry(event)
        @commands.push(:tap)
      }
      on.pointermove={if @is_carrying { carry(event) }}
      on.pointerup={@is_carrying = false}
      on.pointercancel={@is_carrying = false}
    ></canvas>
    if @has_gpu == false { <p>"This page needs WebGPU."</p> }
  </main>
}
