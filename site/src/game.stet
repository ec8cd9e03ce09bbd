// A night as the player knows it: what they can do, and how far they've got.
import shading { Vec2, vec2 }
import ./headway { Headway }
import ./judge { Judge }
import ./lamps
import ./lantern { Delay }
import ./river/banks { TreeId }
import ./rules/clock
import ./steering { Misses }
import ./step_rules
import ./survey { Survey }
import ./world { World }

const ticks_per_survey = 15

// A touch is a tap, except that it leaves a held beat alone, so the lantern can be moved meanwhile.
pub type Command =
  | tap
  | touch
  | carry_to(Vec2)
  | to_left
  | to_right
  | hold
  | faster
  | slower
  | lamp
  | encore
  | next_night

// What the command `:lamp` does.
pub type LampMove = hang(TreeId) | take_back(TreeId) | refuse(Refusal)

// Why a lamp or an encore is refused.
pub type Refusal = no_tree | not_gold | none_left | not_earned

// How far the player has got. `is_cut_off` if any lamp is, and `stars` are the trees that were in
// step on the latest beat. The player `has_waited_in_vain` if no tree has lately turned gold for
// the first time, and `has_held_in_vain` if their held beat isn't winning the tree that it's by.
pub data Progress {
  lamps_left: Int = lamps.lamps_a_night,
  is_cut_off: Bool = false,
  first_gold: TreeId? = none,
  has_waited_in_vain: Bool = false,
  has_held_in_vain: Bool = false,
  stars: List<TreeId> = [],
  won_at: Int? = none,
  great_flash_at: Int? = none,
}

pub type Voice = lantern | tree(TreeId)

// `won_at` is the tick at which every tree first followed. `soloists` has a firefly from each tree,
// on whose flash that tree sings. `first_gold` is the first tree that was gold by the lantern.
// `is_encore_called` from the player's call until the next step, which gives the encore.
pub type Game {
  pub readonly night: Int,
  pub readonly world: World,
  pub readonly survey: Survey,
  pub readonly won_at: Int? = none,
  pub readonly judge: Judge = Judge(),
  pub readonly misses: Misses = Misses(),
  soloists: List<Size>,
  first_gold: TreeId? = none,
  headway: Headway = Headway(),
  is_encore_called: Bool = false,
}
  claim step_rules.no_lesson_outlasts_the_taps(@world)
  // The great flash never comes before the win.
  claim @won_at is not none or @judge.great_flash_at is none
  // An encore has to be earned, and only the player calls for one.
  claim if @is_encore_called { @judge.great_flash_at is not none }
  claim every method except [obey] {
    if @is_encore_called { old @is_encore_called }
  }
  claim @won_at is not none
    or @survey.trees.size < 9
    or any tree in 0..9 { not @survey.trees[tree].is_following }
  // Only a step changes a night's fireflies, so the player can reach them only by their lights.
  claim every method except [step] {
    @night != old @night or world.is_same_river(old @world, @world)
  }

// No lamp is hung, no beat has been judged or is waiting to be, and no encore has been called for.
spec fn is_fresh(game: Game) -> Bool {
  game.world.lamps.hung.is_empty()
    and game.judge.waiting.is_empty()
    and game.judge.history.is_empty()
    and not game.is_encore_called
}

pub fn Game.new(night: Int) -> Game {
  claim result.night == night and result.world.now == 0 and result.won_at is none
  claim not result.world.lantern.is_tapped and not result.world.lantern.is_holding
  claim is_fresh(result)

  dusk = World(night)
  soloists: List<Size> = List.filled_by(banks.tree_count, tree => {
    first = dusk.haunts.find_where(haunt => haunt is :perch(home, _) and home == tree)
    first else panic("every tree has fireflies")
  })

  var game = Game { night, soloists, survey: Survey {}, world: dusk }
  game.take_stock()
  game
}

// `delay` is how long after the command was given the next step comes.
pub fn Game.obey(edit self, command: Command, delay: Delay = 0) {
  claim if command == :next_night {
    @night == old @night + 1 and @world.now == 0 and @won_at is none and is_fresh(self)
  } else {
    @night == old @night
      and @world.lantern.age == old @world.lantern.age
      and @world.lantern.ring.hand == old @world.lantern.ring.hand
      and @world.lantern.is_stalled == old @world.lantern.is_stalled
      and identical(@misses, old @misses)
      and @won_at == old @won_at
      and identical(@survey, old @survey)
      and identical(@judge, old @judge)
  }

  // Only the player taps, or holds the beat.
  claim if @world.lantern.is_tapped { old @world.lantern.is_tapped or command is :tap | :touch }
  claim @world.lantern.is_holding == match command {
    :hold => not old @world.lantern.is_holding
    :faster | :slower => true
    :tap | :next_night => false
    else => old @world.lantern.is_holding
  }

  // No tap is dropped or loses its time, and only the player changes a held beat's tempo.
  spec was = old @world.lantern
  claim if was.is_tapped or command == :tap or (command == :touch and not was.is_holding) {
    @world.lantern.is_tapped or command == :next_night
  }

  claim if command == :tap or (command == :touch and not was.is_holding) {
    @world.lantern.tap_delay == delay
  }

  claim if was.is_holding and command is not :faster | :slower | :next_night {
    @world.lantern.ring.tempo == was.ring.tempo
  }

  // Only the player moves a lamp, and that leaves the lantern and its beat alone.
  claim if command == :lamp {
    identical(@world.lantern, was)
  } else {
    command == :next_night or identical(@world.lamps, old @world.lamps)
  }

  // A call for an encore changes nothing else, and before the great flash it changes nothing at
  // all.
  claim if command == :encore {
    identical(self, Game { ..old self, is_encore_called: old @judge.great_flash_at is not none })
  } else {
    command == :next_night or @is_encore_called == old @is_encore_called
  }

  match command {
    :tap => @world.lantern.tap(delay: delay)
    :touch => if not @world.lantern.is_holding { @world.lantern.tap(delay: delay) }
    :carry_to(place) => @world.lantern.carry_to(place)
    :to_left => @visit_next_tree(-1)
    :to_right => @visit_next_tree(1)
    :hold => @world.lantern.toggle_hold()
    :faster => @world.lantern.change_tempo(10)
    :slower => @world.lantern.change_tempo(-10)
    :lamp => @use_a_lamp()
    :encore => if @has_earned_encores() { @is_encore_called = true }
    :next_night => self = Game(@night + 1)
  }
}

// Why obeying this command would do nothing, if the player should be told.
pub fn Game.refusal_of(self, command: Command) -> Refusal? {
  match command {
    :lamp if @lamp_move() is :refuse(why) => why
    :encore if not @has_earned_encores() => :not_earned
    else => none
  }
}

pub fn Game.has_earned_encores(self) -> Bool { @judge.great_flash_at is not none }

fn Game.use_a_lamp(edit self) {
  match @lamp_move() {
    :hang(tree) => @world.lamps.hang(tree, banks.to_point(@world.lantern.at))
    :take_back(tree) => @world.lamps.take_back(tree)
    :refuse(_) => return
  }
}

// The lantern may have flown to another tree since the last count, so this looks afresh.
pub fn Game.lamp_move(self) -> LampMove {
  tree = Survey.of(@world).pupil() else return :refuse(:no_tree)
  if @world.lamps.has_one_in(tree) { return :take_back(tree) }
  if not @survey.trees[tree].is_following { return :refuse(:not_gold) }
  if @world.lamps.in_hand() == 0 { :refuse(:none_left) } else { :hang(tree) }
}

// `side` is -1 for the left, and 1 for the right. The lantern hangs low, clear of the ferns.
fn Game.visit_next_tree(edit self, side: F32) {
  from = @world.lantern.goal.x
  beyond = banks.trees.filter(tree => (tree.crown.x - from) * side > 1)
  next = beyond.min_by(tree => tree.crown.x * side) else return
  @world.lantern.carry_to(next.crown + vec2(0, 45))
}

// The river moves on, and then the ring is brought forward if that was one miss too many. Four
// times a second the followers are counted, which may win the night and change the ring's tempo.
// The judge comes last, so that it sees the tags as they now stand.
pub fn Game.step(edit self) {
  claim world.is_one_step(old @world, @world, old @is_encore_called) and @night == old @night
  claim not @is_encore_called
  claim judge.has_watched(old @judge, @judge, @world, @survey)
  claim lantern.has_only_obeyed(old @world.lantern, @world.lantern)
  claim steering.has_held_the_beat(old @world.lantern, @world.lantern, old @misses, @misses)
  claim steering.has_excused_the_encore(old @misses, @misses, old @is_encore_called, @world)

  // Nothing moves the times of the win and the great flash once it's earned, and so no encore does.
  claim if old @judge.great_flash_at is not none {
    @won_at == old @won_at and @judge.great_flash_at == old @judge.great_flash_at
  }

  claim if @world.now % (clock.ticks_per_second / 4) == 0 {
    is_judged(old @won_at, self)
  } else {
    @won_at == old @won_at and identical(@survey, old @survey)
  }

  is_encore = replace(edit @is_encore_called, false)
  @world.step(is_encore: is_encore)
  @misses.watch(edit @world, is_encore)
  if @world.now % ticks_per_survey == 0 { @take_stock() }
  @show_the_judge()
}

fn Game.show_the_judge(edit self) {
  claim identical(self, Game { ..old self, judge: @judge })
  claim judge.has_watched(old @judge, @judge, @world, @survey)
  claim old @judge.great_flash_at is none or @judge.great_flash_at == old @judge.great_flash_at

  @judge.watch(@world, @survey)
}

pub fn Game.progress(self) -> Progress {
  Progress {
    lamps_left: @world.lamps.in_hand(),
    is_cut_off: @world.lamp_leaders().has(none),
    first_gold: @first_gold,
    has_waited_in_vain: @headway.has_waited_in_vain(@world.now),
    has_held_in_vain: @headway.has_held_in_vain(),
    stars: @judge.stars(@world.now),
    won_at: @won_at,
    great_flash_at: @judge.great_flash_at,
  }
}

// What sounds on this tick. Only the trees that follow the lantern sing.
pub fn Game.voices(self) -> List<Voice> {
  var voices = List<Voice>()
  if @world.lantern.age == 0 { voices.push(:lantern) }
  for tree, id in @soloists {
    is_flashing = @world.film.latest[id].made_at == @world.now
    if is_flashing and @survey.trees[tree].is_following { voices.push(:tree(tree)) }
  }

  voices
}

// The tags are up to date. The night is won when every tree first follows, and then it stays won.
spec fn is_judged(was_won_at: Int?, game: Game) -> Bool {
  all_follow = every tree in 0..banks.tree_count { survey.follows(game.world, tree) }
  game.survey.trees.size == banks.tree_count
    and (every tree, tag in game.survey.trees {
      tag.is_following == survey.follows(game.world, tree)
    })
    and game.won_at
      == (if was_won_at is none and all_follow { some(game.world.now) } else { was_won_at })
}

fn Game.take_stock(edit self) {
  claim is_judged(old @won_at, self)

  @survey = Survey.of(@world)
  @headway.note(@survey, @world.now)
  if @won_at is none and @survey.is_unison() { @won_at = @world.now }
  if @survey.pupil() is some(tree) {
    steering.cue_the_ring(edit @world.lantern, @survey.trees[tree])
    if @first_gold is none and @survey.trees[tree].is_following { @first_gold = tree }
  }
}
