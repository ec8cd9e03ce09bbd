// Fits the game's 60 steps a second, and the player's commands, into a screen's frames. Times are
// in milliseconds, on the frames' clock.
import ./game { Command }
import ./lantern { Delay }
import ./rules/clock

const tick_ms = 1000.0 / F64(clock.ticks_per_second)

// A hidden tab gets no frames, so one frame moves the game on by this much at most.
const longest_frame = 100.0

pub data Input { command: Command, given_at: F64 }

pub type Move = obey(Command, Delay) | step

// `unspent` is how long before the last frame its last step was due.
pub type Pacer { last_frame: F64, unspent: F64 }

pub fn Pacer.new(now: F64) -> Pacer { Pacer { last_frame: now, unspent: tick_ms / 4.0 } }

// What the game does before this frame is drawn, given what the page has heard since the last. The
// commands are spread among the steps as they were in time.
pub fn Pacer.plan(edit self, now: F64, inputs: [Input]) -> List<Move> {
  // Each command is obeyed once, in order, and none is left waiting behind the frame's last step.
  claim identical(result.filter_map(command_of), inputs.map(input => input.command))
  claim if result.any(move => move is :step) { result.last() is some(:step) }

  // A longer frame plays slowly, and its commands keep their places in it.
  Pacer { last_frame, unspent } = copy self
  speed = longest_frame / max(now - last_frame, longest_frame)
  length = (now - last_frame) * speed
  self = Pacer { last_frame: now, unspent: unspent + length }
  var steps = 0
  while @unspent >= tick_ms {
    steps += 1
    @unspent -= tick_ms
  }

  var moves = List<Move>(), next_step = 1
  for input in inputs {
    invariant next_step <= steps or not moves.any(move => move is :step)

    into_frame = (input.given_at - last_frame) * speed
    while next_step < steps and F64(next_step) * length <= F64(steps) * into_frame {
      invariant next_step <= steps or not moves.any(move => move is :step)

      moves.push(:step)
      next_step += 1
    }

    moves.push(:obey(input.command, delay_of(F64(next_step) * tick_ms - unspent - into_frame)))
  }

  for _ in next_step..=steps { moves.push(:step) }
  moves
}

// A tap whose time stamp is over a tenth of a second from its flash is judged by the flash.
fn delay_of(milliseconds: F64) -> Delay {
  ticks = (milliseconds / tick_ms).floor().to_int() else return 0
  Delay.of(ticks) else 0
}

spec fn command_of(move: Move) -> Command? {
  if move is :obey(command, _) { command } else { none }
}
