// Fits the game's 60 steps a second, and the player's commands, into a screen's frames. Times are
// in milliseconds, on the frames' clock.
import ./game { Command }
import ./rules/clock

const tick_ms = 1000.0 / F64(clock.ticks_per_second)

// A hidden tab gets no frames, so one frame moves the game on by this much at most.
const longest_frame = 100.0

pub data Input { command: Command, given_at: F64 }

pub type Move = obey(Command) | step

// `unspent` is how long before the last frame its last step was due.
pub type Pacer { last_frame: F64, unspent: F64 }

pub fn Pacer.new(now: F64) -> Pacer { Pacer { last_frame: now, unspent: tick_ms / 4.0 } }

// What the game does before this frame is drawn, given what the page has heard since the last.
pub fn Pacer.plan(edit self, now: F64, inputs: [Input]) -> List<Move> {
  var moves = inputs.map(input => Move.obey(input.command))
  @unspent += min(now - replace(edit @last_frame, now), longest_frame)
  while @unspent >= tick_ms {
    moves.push(:step)
    @unspent -= tick_ms
  }

  moves
}
