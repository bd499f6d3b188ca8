// The evening's program, and what each act asks of her.
import ./help { Help }
import ./pattern { Height, max_height }
import ./repertoire { Repertoire }

pub type LoopLength = Int where 2 <= it <= 5

pub table Act | numeral: Str | title: Str | objects: Height | beats: LoopLength | lowest: Height
    | highest: Height | help: Help {
  opener    | "I"    | "The Curtain-Raiser"      | 3 | 2 | 1 | 5 | :called
  waltz     | "II"   | "The Greengrocer’s Waltz" | 3 | 3 | 1 | 5 | :called
  mime      | "III"  | "Not a Word"              | 3 | 3 | 1 | 6 | :traced
  four_step | "IV"   | "The Four-Step"           | 3 | 4 | 0 | 6 | :traced
  handful   | "V"    | "A Proper Handful"        | 4 | 4 | 1 | 7 | :traced
  no_net    | "VI"   | "Without a Net"           | 3 | 3 | 0 | 7 | :bare
  jumble    | "VII"  | "The Jumble Sale"         | 4 | 5 | 0 | 7 | :traced
  finale    | "VIII" | "The Grand Finale"        | 5 | 4 | 1 | 7 | :bare
}

// She calls out her throws only at first, and gives no help in two acts, of which one is the
// finale.
claim every act: Act { (act.help == :called) == (Int(act) < 2) }
claim every act: Act { (act.help == :bare) == (act is :no_net | :finale) }

pub fn Act.next(self) -> Act? { Act.all.get(Int(self) + 1) }

pub fn Act.repertoire(self) -> Repertoire {
  Repertoire {
    objects: @objects,
    shortest: @beats,
    longest: @beats,
    lowest: @lowest,
    highest: @highest,
  }
}

// The audience has tossed up its last object by the time that the highest throw would land.
const beats_to_take_in = max_height
const loops_shown = 5
const beats_to_spare = 5

pub fn Act.beats_on_stage(self) -> Int {
  // She has time to take in the offerings, and then to go round the loop at least five times.
  claim (result - max_height) / @beats >= 5

  beats_to_take_in + loops_shown * @beats + beats_to_spare
}
