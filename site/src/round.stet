// One go at an act: watching a pattern, recalling it, and being judged.
import random { Rng }
import ./acts { Act }
import ./loops { is_same_loop }
import ./pattern { Height, Pattern, Row }
import ./props { Prop }

pub const most_roses = 3

pub type Roses = Int where 0 <= it <= most_roses
pub type Phase = ready | watching | recalling | missed | solved | revealed

pub type Round {
  pub readonly act: Act,
  pub readonly pattern: Pattern,
  pub readonly offerings: List<Prop>,
  pub readonly answer: Row,
  pub readonly phase: Phase = :ready,
  // What a right answer would win now.
  pub readonly prize: Roses = most_roses,
}
  claim @pattern.objects == @act.objects and @pattern.throws.size == @act.beats
  claim @answer.size == @pattern.throws.size
  // A right answer is never turned down, and a wrong one is never applauded.
  claim if @phase == :missed { not is_same_loop(@answer, @pattern.throws) }
  claim if @phase == :solved { is_same_loop(@answer, @pattern.throws) }
  claim @prize >= 1

// The arcs start level, at the average height.
pub fn Round.new(act: Act, just_seen: Row?, edit rng: Rng) -> Round {
  Round {
    act,
    pattern: act.compose(just_seen, edit rng),
    offerings: props.collect(act.objects, edit rng),
    answer: List.filled(act.beats, act.objects),
  }
}

pub fn Round.is_over(self) -> Bool { @phase is :solved | :revealed }

// Any look after the first costs a rose.
pub fn Round.watch(edit self) {
  if @phase is not (:ready | :recalling) { return }
  if @phase == :recalling { @forfeit_rose() }
  @phase = :watching
}

pub fn Round.drop_curtain(edit self) {
  if @phase is :watching | :missed { @phase = :recalling }
}

pub fn Round.set_throw(edit self, beat: Size, height: Height) {
  if @phase == :recalling { @answer[beat] = height }
}

pub fn Round.submit(edit self) {
  claim if old @phase == :recalling { @phase is :solved | :missed }
  claim @answer == old @answer and identical(@pattern, old @pattern)

  if @phase != :recalling { return }
  if is_same_loop(@answer, @pattern.throws) {
    @phase = :solved
  } else {
    @phase = :missed
    @forfeit_rose()
  }
}

pub fn Round.give_up(edit self) {
  if @phase == :missed { @phase = :revealed }
}

fn Round.forfeit_rose(edit self) { @prize = max(@prize - 1, 1) }
