// The page: the river fills the window, and everything else lies over it.
import browser
import shading { vec2 }
import ./controls { Controls }
import ./layout
import ./paint/camera
import ./readouts { Readouts }
import ./session

view Page() {
  <main class="dark" on.keydown={controls.press(event)}>
    <River/>
    <h1>"Conducting the Fireflies"</h1>
    if session.has_gpu == false {
      <p class="advice">"This page needs a browser that has WebGPU."</p>
    } else if session.status is some(status) {
      <Readouts status={status} placements={layout.placements}/>
      <Controls
        is_holding={status.is_holding_now}
        is_by_a_lamp={status.is_by_a_lamp}
        has_earned_encores={status.has_earned_encores}
      />
    }
  </main>
}

view River() {
  // One finger may carry the lantern while another taps.
  var pointers_down = Set<Int>()

  <canvas
    id="river"
    tabindex="-1"
    role="img"
    aria-label="Fireflies in nine trees along a river at dusk, and a paper lantern"
    on.mount={await session.play(element)}
    on.pointerdown={
      if event.button != 0 { return }
      _ = @pointers_down.add(event.id)
      carry(event)
      session.send(:touch, event.time_stamp)
    }
    on.pointermove={if @pointers_down.has(event.id) { carry(event) }}
    on.pointerup={_ = @pointers_down.swap_remove(event.id)}
    on.pointercancel={_ = @pointers_down.swap_remove(event.id)}
  ></canvas>
}

fn carry(event: PointerEvent) {
  shown = session.status?.view else return
  size = vec2(F32(event.width), F32(event.height)).max(vec2(1, 1))
  uv = vec2(F32(event.x), F32(event.y)) / size
  session.send(:carry_to(camera.place_at(shown, uv)), event.time_stamp)
}
