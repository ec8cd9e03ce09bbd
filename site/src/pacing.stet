// Fits the game's 60 steps a second, and the player's commands, into a screen's frames. Times are
// in milliseconds, on the frames' clock.
import ./game { Command }
import ./lantern { Delay }
import ./rules/clock

const tick_ms = 1000.0 / F64(clock.ticks_per_second)

// A hidden tab gets no frames, so one frame moves the game on by this much at most.
const longest_frame = 100.0

pub data Input { command: Command, given_at: F64 }

pub type Move = obey(Command, Delay) | step

// `unspent` is how long before the last frame its last step was due.
pub type Pacer { last_frame: F64, unspent: F64 }

// One frame's part of the game, which lasts for `length` and has this many `steps`. A frame that's
// too long plays at a `speed` below 1, and its commands keep their places in it. The step before
// these was due `head_start` before it began.
data Frame { began_at: F64, speed: F64, length: F64, head_start: F64, steps: Int }

// At 30, 60 or 120 frames a second, frames would end just as a step is due, and the least jitter
// would move that step from one frame to the next. A quarter of a tick keeps them clear of it.
pub fn Pacer.new(now: F64) -> Pacer { Pacer { last_frame: now, unspent: tick_ms / 4.0 } }

// What the game does before this frame is drawn, given what the page has heard since the last. The
// commands are spread among the steps as they were in time.
pub fn Pacer.plan(edit self, now: F64, inputs: [Input]) -> List<Move> {
  // Each command is obeyed once, in order, and none is left waiting behind the frame's last step.
  claim identical(result.filter_map(command_of), inputs.map(input => input.command))
  claim if result.any(move => move is :step) { result.last() is some(:step) }

  frame = @advance_to(now)
  var moves = List<Move>(), next_step = 1
  for input in inputs {
    invariant next_step <= frame.steps or not moves.any(move => move is :step)

    while next_step < frame.steps and frame.is_too_late_for(next_step, input) {
      invariant next_step <= frame.steps or not moves.any(move => move is :step)

      moves.push(:step)
      next_step += 1
    }

    moves.push(:obey(input.command, frame.delay_until(next_step, input)))
  }

  for _ in next_step..=frame.steps { moves.push(:step) }
  moves
}

// Each whole tick of the frame's time pays for a step, and what's left is kept for the next frame.
fn Pacer.advance_to(edit self, now: F64) -> Frame {
  elapsed = now - @last_frame
  speed = longest_frame / max(elapsed, longest_frame)
  var frame = Frame {
    began_at: @last_frame,
    speed,
    length: elapsed * speed,
    head_start: @unspent,
    steps: 0,
  }

  self = Pacer { last_frame: now, unspent: @unspent + frame.length }
  while @unspent >= tick_ms {
    frame.steps += 1
    @unspent -= tick_ms
  }

  frame
}

// How far into the frame the command was given, in the game's time.
fn Frame.time_of(self, input: Input) -> F64 { (input.given_at - @began_at) * @speed }

// The steps share the frame equally, and each takes the commands from its share. They count from 1,
// so this one's share ends at `step / steps` of the length. Both sides are multiplied by `steps`.
fn Frame.is_too_late_for(self, step: Int, input: Input) -> Bool {
  F64(step) * @length <= F64(@steps) * @time_of(input)
}

// The whole ticks from the command until this step is due, so 0 if it was given in the tick before.
// A tap whose time stamp is over a tenth of a second from its flash is judged by the flash.
fn Frame.delay_until(self, step: Int, input: Input) -> Delay {
  due_at = F64(step) * tick_ms - @head_start
  ticks = ((due_at - @time_of(input)) / tick_ms).floor().to_int() else return 0
  Delay.of(ticks) else 0
}

spec fn command_of(move: Move) -> Command? {
  if move is :obey(command, _) { command } else { none }
}
