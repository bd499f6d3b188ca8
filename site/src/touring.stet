// The state of the Tour: the tour that's being played, and who is on stage in this window.
import storage
import ./band
import ./cast { Cast }
import ./luck { fresh_rng }
import ./pattern { Height, Row }
import ./performance { Outcome }
import ./prompter
import ./scene { Scene }
import ./tempo
import ./tour { Tour, beats_in_a_look }
import ./trunk

pub var tour = trunk.saved_tour() else fresh_tour()
live other_windows = storage.watch(trunk.tour_key, on.outside_change: _ = catch_up())

var is_looking = false
pub var cast = cast_for(@tour)

pub live scene: Scene = match @tour.progress {
  :ready => :warm_up
  :begun => if @is_looking { :look } else { :curtain_down }
  :won => :bravo
  :missed => :miss(is_told: true)
}

// In a look and at a miss, she juggles the pattern that the answer is judged against.
tested claim if @scene is :look | :miss(_) {
  @cast.madame.performance.throws == @tour.pattern.throws
}

tested claim if @scene == :warm_up { @cast.madame.performance.throws == [@tour.pattern.objects] }

tested claim @cast.madame.trouble is none
  and @cast.madame.performance.objects.size == @tour.pattern.objects

// Wilf is on just at a verdict, and juggles the answer as it was given, with her objects.
tested claim if @cast.wilf is some(wilf) {
  @tour.has_verdict()
    and wilf.performance.throws == @tour.answer
    and wilf.performance.objects.size == @tour.pattern.objects
} else {
  not @tour.has_verdict()
}

fn fresh_tour() -> Tour {
  var rng = fresh_rng()
  Tour(edit rng)
}

// Before the verdict, only `take_look` gives her the pattern.
fn cast_for(played: Tour) -> Cast {
  if played.has_verdict() {
    Cast.for_verdict(played.answer, played.pattern)
  } else {
    Cast.for_warm_up(played.pattern.objects)
  }
}

fn reset_stage() {
  @is_looking = false
  @cast = cast_for(@tour)
}

// Takes up whatever another window has saved, and returns whether there was anything. Every move
// starts here, and goes no further if its card turns out to be out of date.
fn catch_up() -> Bool {
  if not trunk.read_again() { return false }
  latest = trunk.saved_tour() else fresh_tour()

  // If the other window has only set an arc or taken a peek, a look in this one goes on.
  keeps_stage = latest.has_same_round_and_progress(@tour)
  @tour = latest
  if not keeps_stage { reset_stage() }
  true
}

// A first tour is saved as soon as it's shown, so that another window shows the same one.
pub fn open() {
  _ = catch_up()
  if trunk.saved_tour() is none { trunk.save(@tour) }
}

pub fn take_look() {
  claim before Tour.take_look { catch_up returned false }
  claim after Tour.take_look returned true { trunk.save called and tempo.resume called }

  if catch_up() or not @tour.take_look() { return }
  trunk.save(@tour)
  @is_looking = true
  @cast = Cast.for_look(@tour.pattern, beats_in_a_look)
  tempo.resume()
}

pub fn drop_curtain() { @is_looking = false }

fn set_answer(answer: Row) {
  if catch_up() { return }
  @tour.set_answer(answer)
  trunk.save(@tour)
}

pub fn set_throw(beat: Size, height: Height) {
  var answer = @tour.answer
  answer[beat] = height
  set_answer(answer)
}

pub fn add_throw() { set_answer(@tour.answer + [@tour.pattern.objects]) }
pub fn remove_throw() { set_answer(@tour.answer[..@tour.answer.size - 1]) }

pub fn submit() {
  claim before Tour.submit { catch_up returned false }
  claim after Tour.submit returned _ { trunk.save called and tempo.resume called }
  claim before prompter.note { Tour.submit returned _ }

  if catch_up() or @tour.progress != :begun { return }
  @tour.submit()
  trunk.save(@tour)
  if @tour.progress == :won { band.fanfare() } else { prompter.note(@tour.pattern) }
  reset_stage()
  tempo.resume()
}

// Goes on from a verdict: to another round, or to a new tour if this one is over.
pub fn play_on() {
  claim before prompter.bring_back { catch_up returned false }

  if catch_up() or not @tour.has_verdict() { return }
  brought_back = prompter.bring_back(listed => @tour.can_deal_next(listed))
  var rng = fresh_rng()
  if @tour.is_over() {
    @tour = @tour.sequel(edit rng, brought_back: brought_back)
  } else {
    @tour.play_on(edit rng, brought_back: brought_back)
  }

  trunk.save(@tour)
  reset_stage()
}

pub fn advance(beats: F64) -> List<Outcome> {
  outcomes = @cast.advance(beats)
  if @cast.is_out_of_time() { drop_curtain() }
  outcomes
}
