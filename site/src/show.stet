// The state of the show: the round that's being played, and who is on stage.
import random
import ./acts { Act }
import ./band
import ./pattern { Height, Row }
import ./performance { Outcome }
import ./performer { Performer, beside, warming_up }
import ./round { Round }
import ./tempo
import ./winnings

pub var round = deal(winnings.bouquet.first_unwon(), none)
pub var madame = warming_up(@round.act.objects)
pub var wilf: Performer? = none

data Scene { round: Round, madame: Performer, wilf: Performer? }

// The other acts that the player has left partway through.
var waiting = Map<Act, Scene>()

// From the start of the act, she juggles the pattern that the answer is judged against. Once it's
// solved, the answer is that pattern, from the throw where they both start.
tested claim @round.phase == :ready
  or @madame.performance.throws
    == if @round.phase == :solved { @round.answer } else { @round.pattern.throws }

tested claim @madame.trouble is none and @madame.performance.objects.size == @round.act.objects

// At a verdict, Wilf juggles the answer as it was given, with as many objects as she has.
tested claim if @round.phase is :missed | :solved | :revealed {
  @wilf is some(wilf)
    and wilf.performance.throws == @round.answer
    and wilf.performance.objects.size == @round.act.objects
}

// How much of her time on stage has gone, from 0 to 1.
pub live time_used = max(@madame.time, 0.0) / F64(@round.act.beats_on_stage())

fn deal(act: Act, just_seen: Row?) -> Round {
  var rng = random.new(Random.below(1 << 48))
  Round(act, just_seen, edit rng)
}

fn begin(act: Act) {
  @round = deal(act, @round.pattern.throws)
  @madame = warming_up(act.objects)
  @wilf = none
}

// A round in progress waits for the player to come back, since the arrow keys choose every act on
// the way to another ticket.
pub fn go_to(act: Act) {
  if act == @round.act { return }
  if @round.is_in_progress() {
    @waiting[@round.act] = Scene { round: @round, madame: @madame, wilf: @wilf }
  }

  if @waiting.swap_remove(act) is some(scene) {
    @round = scene.round
    @madame = scene.madame
    @wilf = scene.wilf
  } else {
    begin(act)
  }
}

pub fn encore() { begin(@round.act) }

pub fn watch() {
  claim tempo.resume called

  @round.watch()
  @madame = Performer(@round.pattern.throws, @round.pattern.objects)
  @wilf = none
  tempo.resume()
}

pub fn drop_curtain() { @round.drop_curtain() }

pub fn set_throw(beat: Size, height: Height) { @round.set_throw(beat, height) }

pub fn submit() {
  claim tempo.resume called

  @round.submit()
  if @round.phase == :solved {
    winnings.award(@round.act, @round.prize)
    band.fanfare()
  }

  @madame = beside(@round.answer, @round.pattern)
  @wilf = Performer(@round.answer, @round.pattern.objects)
  tempo.resume()
}

pub fn give_up() { @round.give_up() }

// Returns what became of Wilf's beats if he's on stage, and otherwise of hers.
pub fn advance(beats: F64) -> List<Outcome> {
  hers = @madame.advance(beats)
  if @round.phase == :watching and @time_used >= 1.0 { drop_curtain() }
  if edit @wilf is some(wilf) { wilf.advance(beats) } else { hers }
}
