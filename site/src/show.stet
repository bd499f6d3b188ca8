// The state of the show: the round that's being played, and who is on stage.
import ./acts { Act }
import ./band
import ./cast { Cast }
import ./luck { fresh_rng }
import ./pattern { Height, Pattern, Row }
import ./performance { Outcome }
import ./prompter
import ./round { Round }
import ./scene { Scene }
import ./tempo
import ./winnings

pub var round = deal(winnings.bouquet.first_unwon(), [], none)
pub var cast = Cast.for_warm_up(@round.act.objects)

// The rounds that the player has left in other acts.
var waiting = Map<Act, (Round, Cast)>()

pub live scene: Scene = match @round.phase {
  :ready => :warm_up
  :watching => :look
  :recalling => :curtain_down
  :solved => :bravo
  :missed => :miss(is_told: false)
  :revealed => :miss(is_told: true)
}

// From the start of the act, she juggles the pattern that the answer is judged against. Once it's
// solved, the answer is that pattern, from the throw where they both start.
tested claim @round.phase == :ready
  or @cast.madame.performance.throws
    == if @round.phase == :solved { @round.answer } else { @round.pattern.throws }

tested claim @cast.madame.trouble is none
  and @cast.madame.performance.objects.size == @round.act.objects

// At a verdict, Wilf juggles the answer as it was given, with as many objects as she has.
tested claim if @round.phase is :missed | :solved | :revealed {
  @cast.wilf is some(wilf)
    and wilf.performance.throws == @round.answer
    and wilf.performance.objects.size == @round.act.objects
}

fn deal(act: Act, barred: [Row], brought_back: Pattern?) -> Round {
  var rng = fresh_rng()
  Round(act, barred, edit rng, brought_back: brought_back)
}

// A round is never dealt the loop of the one that it follows.
fn barred_next() -> List<Row> { [@round.pattern.throws] }

fn begin(act: Act, brought_back: Pattern?) {
  @round = deal(act, barred_next(), brought_back)
  @cast = Cast.for_warm_up(act.objects)
}

// A round that matters to the player waits for them to come back, since the arrow keys choose every
// act on the way to another ticket.
pub fn go_to(act: Act) {
  if act == @round.act { return }
  if @round.waits() { @waiting[@round.act] = (@round, @cast) }
  if not pick_up(act) { begin(act, none) }
}

// Goes on from a round that's over, to an encore or the next act. Unlike a ticket, this can bring
// back a loop that was told.
pub fn play_on(act: Act) {
  if pick_up(act) { return }
  begin(act, prompter.bring_back(listed => act.repertoire().can_deal(listed, barred_next())))
}

// Returns false if no round is waiting in that act.
fn pick_up(act: Act) -> Bool {
  (@round, @cast) = @waiting.swap_remove(act) else return false
  true
}

pub fn watch() {
  claim tempo.resume called

  @round.watch()
  @cast = Cast.for_look(@round.pattern, @round.act.beats_on_stage())
  tempo.resume()
}

pub fn drop_curtain() { @round.drop_curtain() }

pub fn set_throw(beat: Size, height: Height) { @round.set_throw(beat, height) }

pub fn submit() {
  claim tempo.resume called

  @round.submit()
  if @round.phase == :solved {
    winnings.award(@round.act, @round.prize)
    band.fanfare()
  }

  @cast = Cast.for_verdict(@round.answer, @round.pattern)
  tempo.resume()
}

pub fn give_up() {
  if @round.phase != :missed { return }
  @round.give_up()
  prompter.note(@round.pattern)
}

pub fn advance(beats: F64) -> List<Outcome> {
  outcomes = @cast.advance(beats)
  if @cast.is_out_of_time() { drop_curtain() }
  outcomes
}
