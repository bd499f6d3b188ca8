// The state of the show: the round that's being played, and who is on stage.
import random
import ./acts { Act }
import ./band
import ./pattern { Height, Pattern, Row }
import ./performance { Outcome }
import ./performer { Performer, beside, warming_up }
import ./prompter
import ./round { Round }
import ./tempo
import ./winnings

pub var round = deal(winnings.bouquet.first_unwon(), none, none)
pub var madame = warming_up(@round.act.objects)
pub var wilf: Performer? = none

data Scene { round: Round, madame: Performer, wilf: Performer? }

// The rounds that the player has left in other acts.
var waiting = Map<Act, Scene>()

// From the start of the act, she juggles the pattern that the answer is judged against. Once it's
// solved, the answer is that pattern, from the throw where they both start.
tested claim @round.phase == :ready
  or @madame.performance.throws
    == if @round.phase == :solved { @round.answer } else { @round.pattern.throws }

tested claim @madame.trouble is none and @madame.performance.objects.size == @round.act.objects

// At a verdict, Wilf juggles the answer as it was given, with as many objects as she has.
tested claim if @round.phase is :missed | :solved | :revealed {
  @wilf is some(wilf)
    and wilf.performance.throws == @round.answer
    and wilf.performance.objects.size == @round.act.objects
}

// How much of her time on stage has gone, from 0 to 1.
pub live time_used = max(@madame.time, 0.0) / F64(@round.act.beats_on_stage())

fn deal(act: Act, just_seen: Row?, brought_back: Pattern?) -> Round {
  var rng = random.new(Random.below(1 << 48))
  Round(act, just_seen, edit rng, brought_back: brought_back)
}

fn begin(act: Act, brought_back: Pattern?) {
  @round = deal(act, @round.pattern.throws, brought_back)
  @madame = warming_up(act.objects)
  @wilf = none
}

// A round that matters to the player waits for them to come back, since the arrow keys choose every
// act on the way to another ticket.
pub fn go_to(act: Act) {
  if act == @round.act { return }
  if @round.waits() {
    @waiting[@round.act] = Scene { round: @round, madame: @madame, wilf: @wilf }
  }

  if not pick_up(act) { begin(act, none) }
}

// Goes on from a round that's over, to an encore or the next act. Unlike a ticket, this can bring
// back a loop that was told.
pub fn play_on(act: Act) {
  if pick_up(act) { return }
  just_seen = @round.pattern.throws
  begin(act, prompter.bring_back(listed => act.can_deal(listed, just_seen)))
}

// Returns false if no round is waiting in that act.
fn pick_up(act: Act) -> Bool {
  scene = @waiting.swap_remove(act) else return false
  @round = scene.round
  @madame = scene.madame
  @wilf = scene.wilf
  true
}

pub fn watch() {
  claim tempo.resume called

  @round.watch()
  @madame = Performer(@round.pattern.throws, @round.pattern.objects)
  @wilf = none
  tempo.resume()
}

pub fn drop_curtain() { @round.drop_curtain() }

pub fn set_throw(beat: Size, height: Height) { @round.set_throw(beat, height) }

pub fn submit() {
  claim tempo.resume called

  @round.submit()
  if @round.phase == :solved {
    winnings.award(@round.act, @round.prize)
    band.fanfare()
  }

  @madame = beside(@round.answer, @round.pattern)
  @wilf = Performer(@round.answer, @round.pattern.objects)
  tempo.resume()
}

pub fn give_up() {
  if @round.phase != :missed { return }
  @round.give_up()
  prompter.note(@round.pattern)
}

// Returns what became of Wilf's beats if he's on stage, and otherwise of hers.
pub fn advance(beats: F64) -> List<Outcome> {
  hers = @madame.advance(beats)
  if @round.phase == :watching and @time_used >= 1.0 { drop_curtain() }
  if edit @wilf is some(wilf) { wilf.advance(beats) } else { hers }
}
