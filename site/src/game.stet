// A night as the player knows it: what they can do, and how far they've got.
import shading { Vec2 }
import ./survey { Survey }
import ./world { World }

const ticks_per_survey = 15

pub type Command = tap | carry_to(Vec2) | hold | faster | slower | next_night

// `won_at` is the tick at which every tree first followed.
pub type Game {
  pub readonly night: Int,
  pub readonly world: World,
  pub readonly survey: Survey,
  pub readonly won_at: Int? = none,
}

pub fn Game.new(night: Int) -> Game {
  dusk = World(night)
  var game = Game { night, survey: Survey {}, world: dusk }
  game.take_stock()
  game
}

pub fn Game.obey(edit self, command: Command) {
  match command {
    :tap => @world.lantern.tap()
    :carry_to(place) => @world.lantern.carry_to(place)
    :hold => @world.lantern.toggle_hold()
    :faster => @world.lantern.change_tempo(10)
    :slower => @world.lantern.change_tempo(-10)
    :next_night => self = Game(@night + 1)
  }
}

pub fn Game.step(edit self) {
  @world.step()
  if @world.now % ticks_per_survey == 0 { @take_stock() }
}

fn Game.take_stock(edit self) {
  @survey = Survey.of(@world)
  if @survey.pupil() is some(tree) { @world.lantern.cue(@survey.trees[tree].tempo) }
  if @won_at is none and @survey.is_unison() { @won_at = @world.now }
}
