// The page's state. It steps the game 60 times a second, and draws it on each frame.
import browser
import gpu
import graphics
import shading { Camera2d, Vec2 }
import widgets/toasts
import ./chimes
import ./coach
import ./game { Command, Game, Progress }
import ./layout
import ./pacing { Input, Move, Pacer }
import ./paint/camera
import ./paint/picture { Painter }
import ./survey { Survey }

// The game itself is too large and busy to keep in a var, so the views get this much of it.
// `survey` is up to a quarter of a second old, and its `is_holding` is as old, so that the advice
// is all about one moment. The button can't lag behind a press, so it goes by `is_holding_now`.
pub data Status {
  night: Int,
  survey: Survey,
  progress: Progress,
  is_holding_now: Bool,
  is_by_a_lamp: Bool,
  has_earned_encores: Bool,
  view: Camera2d,
}

pub var status: Status? = none
pub var has_gpu: Bool? = none
var painter: Painter? = none
var inputs: List<Input> = []

// The game obeys it on the next frame. `given_at` is the time stamp of the player's event.
pub fn send(command: Command, given_at: F64) {
  if @has_gpu == true { @inputs.push(Input { command, given_at }) }
}

// A browser may take its GPU away, as after a long sleep, and then have none for a while.
task find_gpu {
  loop {
    @has_gpu = await gpu.start()
    if @has_gpu == true {
      @painter = Painter()
      await gpu.lost()
      (@has_gpu, @painter) = (none, none)
    }

    await sleep(2s)
  }
}

// The night pauses while there's no GPU, and then goes on from where it was.
pub fn play(canvas: HTMLCanvasElement) {
  var tonight = Game(1), view = camera.whole_river
  var pacer = Pacer(await Window.next_frame())
  loop {
    now = await Window.next_frame()
    some(brush) = @painter else continue
    for move in pacer.plan(now, replace(edit @inputs, [])) { carry_out(move, edit tonight) }
    view = next_view(canvas, view, tonight.world.lantern.at)
    brush.draw(canvas, tonight, view)
    @status = status_of(tonight, view)
    await layout.place_the_tags(canvas, view)
  }
}

// A command that's refused gets a toast, and a step gets its notes.
fn carry_out(move: Move, edit tonight: Game) {
  match move {
    :obey(command, delay) => {
      if tonight.refusal_of(command) is some(why) { toasts.show(coach.excuse(why), duration: 3s) }
      tonight.obey(command, delay: delay)
    }
    :step => {
      tonight.step()
      for voice in tonight.voices() { chimes.play(voice) }
    }
  }
}

// Fits the canvas to the window, and the view to the canvas and the lantern.
fn next_view(canvas: HTMLCanvasElement, view: Camera2d, lantern: Vec2) -> Camera2d {
  graphics.resize_to_display(canvas)
  aspect = F32(max(canvas.width, 1)) / F32(max(canvas.height, 1))
  camera.follow(view, aspect, lantern)
}

fn status_of(tonight: Game, view: Camera2d) -> Status {
  has_hung_any = not tonight.world.lamps.hung.is_empty()
  Status {
    night: tonight.night,
    survey: tonight.survey,
    progress: tonight.progress(),
    is_holding_now: tonight.world.lantern.is_holding,
    is_by_a_lamp: has_hung_any and tonight.lamp_move() is :take_back(_),
    has_earned_encores: tonight.has_earned_encores(),
    view,
  }
}
