// One go at an act: watching a pattern, recalling it, and being judged.
import random { Rng }
import ./acts { Act }
import ./loops { is_same_loop }
import ./pattern { Height, Pattern, Row, stays_within }
import ./props { Prop }

pub const most_roses = 3

pub type Roses = Int where 0 <= it <= most_roses
pub type Phase = ready | watching | recalling | missed | solved | revealed

pub type Round {
  pub readonly act: Act,
  pub readonly pattern: Pattern,
  pub readonly offerings: List<Prop>,
  is_brought_back: Bool,
  pub readonly answer: Row,
  pub readonly phase: Phase = :ready,
  // What a right answer would win now.
  pub readonly prize: Roses = most_roses,
}
  claim @pattern.objects == @act.objects and @pattern.throws.size == @act.beats
  claim @answer.size == @pattern.throws.size and @offerings.size == @pattern.objects
  // A right answer is never turned down, and a wrong one is never applauded.
  claim if @phase == :missed { not is_same_loop(@answer, @pattern.throws) }
  claim if @phase == :solved { is_same_loop(@answer, @pattern.throws) }
  claim @prize >= 1
  // Whatever the player does, the pattern that's judged is the one that was first shown.
  claim every method {
    identical(@pattern, old @pattern) and @act == old @act and @offerings == old @offerings
  }
  // The prize never rises, and no move costs more than one rose.
  claim every method { old @prize - 1 <= @prize <= old @prize }
  // A round that's over stays as it is, so one whose answer was told can never be solved.
  claim every method {
    if old @phase is :solved | :revealed { identical(self, old self) }
  }
  // There's no way back to the first look, which is free.
  claim every method {
    if @phase == :ready { old @phase == :ready }
  }
  // A round that would wait for the player goes on doing so until it's over.
  claim every method {
    if old @waits() { @waits() or @is_over() }
  }

// The arcs start level, at the average height.
pub fn Round.new(act: Act, barred: [Row], edit rng: Rng, brought_back: Pattern? = none) -> Round {
  require if brought_back is some(pattern) { act.repertoire().can_deal(pattern, barred) }
  claim if brought_back is some(pattern) { result.pattern == pattern }
  claim result.waits() == (brought_back is not none)
  claim result.act == act and result.phase == :ready and result.prize == 3
  claim stays_within(result.pattern.throws, act.lowest, act.highest)
  claim not loops.repeats_itself(result.pattern.throws)
  claim every seen in barred { not is_same_loop(result.pattern.throws, seen) }
  claim every height in result.answer { height == act.objects }

  // Nobody wins by sending Wilf on without touching the arcs.
  claim not is_same_loop(result.answer, result.pattern.throws)

  pattern = brought_back else act.repertoire().compose(barred, edit rng)
  answer = List.filled(act.beats, act.objects)
  proof loops.level_throws_repeat(answer, pattern.throws)
  Round {
    act,
    pattern,
    offerings: props.collect(act.objects, edit rng),
    is_brought_back: brought_back is not none,
    answer,
  }
}

pub fn Round.is_over(self) -> Bool { @phase is :solved | :revealed }

// Whether it's kept while the player is in another act. A loop that was brought back has left the
// list, so its round is kept even before it starts.
pub fn Round.waits(self) -> Bool { not @is_over() and (@phase != :ready or @is_brought_back) }

// Any look after the first costs a rose.
pub fn Round.watch(edit self) {
  claim @phase == if old @phase is :ready | :recalling { :watching } else { old @phase }
  claim (@prize < old @prize) == (old @phase == :recalling and old @prize > 1)
  claim @answer == old @answer

  if @phase is not (:ready | :recalling) { return }
  if @phase == :recalling { @prize = after_forfeit(@prize) }
  @phase = :watching
}

pub fn Round.drop_curtain(edit self) {
  claim @phase == if old @phase is :watching | :missed { :recalling } else { old @phase }
  claim @prize == old @prize and @answer == old @answer

  if @phase is :watching | :missed { @phase = :recalling }
}

pub fn Round.set_throw(edit self, beat: Size, height: Height) {
  claim @phase == old @phase and @prize == old @prize
  claim every place, was in old @answer {
    @answer[place] == if place == beat and @phase == :recalling { height } else { was }
  }

  if @phase == :recalling { @answer[beat] = height }
}

pub fn Round.submit(edit self) {
  claim if old @phase == :recalling { @phase is :solved | :missed } else { @phase == old @phase }
  claim (@prize < old @prize) == (old @phase == :recalling and @phase == :missed and old @prize > 1)
  claim @answer == old @answer

  if @phase != :recalling { return }
  if is_same_loop(@answer, @pattern.throws) {
    @phase = :solved
  } else {
    @phase = :missed
    @prize = after_forfeit(@prize)
  }
}

pub fn Round.give_up(edit self) {
  claim @phase == if old @phase == :missed { :revealed } else { old @phase }
  claim @prize == old @prize and @answer == old @answer

  if @phase == :missed { @phase = :revealed }
}

fn after_forfeit(prize: Roses) -> Roses { max(prize - 1, 1) }
