// The page's state. It steps the game 60 times a second, and draws it on each frame.
import browser
import gpu
import graphics
import page
import shading { Camera2d, vec2 }
import widgets/toasts
import ./chimes
import ./coach
import ./game { Command, Game, Progress }
import ./lantern { Delay }
import ./pacing { Input, Pacer }
import ./paint/camera
import ./paint/picture { Painter }
import ./survey { Survey }
import ./tags { Area, Placement }

// The game itself is too large and busy to keep in a var, so the views get this much of it.
// `survey` is up to a quarter of a second old, and its `is_holding` is as old, so that the advice
// is all about one moment. The button can't lag behind a press, so it goes by `is_holding_now`.
pub data Status {
  night: Int,
  survey: Survey,
  progress: Progress,
  is_holding_now: Bool,
  is_by_a_lamp: Bool,
  has_earned_encores: Bool,
  view: Camera2d,
}

pub var status: Status? = none
pub var placements: List<Placement> = []
pub var has_gpu: Bool? = none
var painter: Painter? = none
var inputs: List<Input> = []

// The game obeys it on the next frame. `given_at` is the time stamp of the player's event.
pub fn send(command: Command, given_at: F64) {
  if @has_gpu == true { @inputs.push(Input { command, given_at }) }
}

// A browser may take its GPU away, as after a long sleep, and then have none for a while.
task find_gpu {
  loop {
    @has_gpu = await gpu.start()
    if @has_gpu == true {
      @painter = Painter()
      await gpu.lost()
      (@has_gpu, @painter) = (none, none)
    }

    await sleep(2s)
  }
}

// The night pauses while there's no GPU, and then goes on from where it was.
pub fn play(canvas: HTMLCanvasElement) {
  var tonight = Game(1), view = camera.whole_river
  var pacer = Pacer(await Window.next_frame())
  loop {
    now = await Window.next_frame()
    some(brush) = @painter else continue
    for move in pacer.plan(now, replace(edit @inputs, [])) {
      match move {
        :obey(command, delay) => carry_out(command, delay, edit tonight)
        :step => {
          tonight.step()
          for voice in tonight.voices() { chimes.play(voice) }
        }
      }
    }

    graphics.resize_to_display(canvas)
    aspect = F32(max(canvas.width, 1)) / F32(max(canvas.height, 1))
    view = camera.follow(view, aspect, tonight.world.lantern.at)
    brush.draw(canvas, tonight, view)
    @status = status_of(tonight, view)

    // The tags make way for the words as they are now, before the browser shows either.
    await next_draw()
    window_size = vec2(F32(canvas.client_width), F32(canvas.client_height))
    taken = ["h1", ".advice", ".score", ".controls"].filter_map(area_of)
    @placements = tags.place(view, window_size, taken)
  }
}

fn area_of(selector: Str) -> Area? {
  box = try page.rect(selector)
  Area {
    left: try box.x.floor().to_int(),
    top: try box.y.floor().to_int(),
    right: try (box.x + box.width).ceil().to_int(),
    bottom: try (box.y + box.height).ceil().to_int(),
  }
}

fn carry_out(command: Command, delay: Delay, edit tonight: Game) {
  if tonight.refusal_of(command) is some(why) { toasts.show(coach.excuse(why), duration: 3s) }
  tonight.obey(command, delay: delay)
}

fn status_of(tonight: Game, view: Camera2d) -> Status {
  has_hung_any = not tonight.world.lamps.hung.is_empty()
  Status {
    night: tonight.night,
    survey: tonight.survey,
    progress: tonight.progress(),
    is_holding_now: tonight.world.lantern.is_holding,
    is_by_a_lamp: has_hung_any and tonight.lamp_move() is :take_back(_),
    has_earned_encores: tonight.has_earned_encores(),
    view,
  }
}
