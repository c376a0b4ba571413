// Tells the player, in a sentence, how a name is turning out.
import math { tau }
import ./camp { Attempt }
import ./campers
import ./geometry { Point }
import ./ground { Ground, Letter }
import ./words

pub type Tone = plain | good | risky | bad

pub data Advice { tone: Tone, text: Text }

const compass: List<Text> = [
  "east", "south-east", "south", "south-west", "west", "north-west", "north", "north-east",
]

// `tripped` has the campers who would trip if the tent were pitched.
pub fn about(attempt: Attempt, land: Ground, pitch: Int, tripped: [Text]) -> Advice {
  name = attempt.tent.name
  flaw = attempt.flaw else return about_paths(name, tripped)
  match flaw {
    :no_peg(letter) => Advice { tone: :bad, text: about_missing_peg(land, letter) }
    :not_a_word => about_spelling(name)
    :lopsided => {
      side = open_side(attempt.tent.pegs, land.pitches[pitch].center)
      Advice { tone: :bad, text: "{name} falls over. It needs a peg to the {side}." }
    }
  }
}

fn about_paths(name: Str, tripped: [Text]) -> Advice {
  if tripped.is_empty() {
    return Advice { tone: :good, text: "{name} stands, and every path is clear." }
  }

  Advice { tone: :risky, text: "{name} stands, but {campers.in_a_list(tripped)} would trip." }
}

fn about_missing_peg(land: Ground, letter: Letter) -> Text {
  if land.pegs.any((_, borne) => borne == letter) {
    "Every {Char(letter)} peg already holds a rope."
  } else {
    "There's no {Char(letter)} peg on this site."
  }
}

fn about_spelling(name: Str) -> Advice {
  if words.starting_with(name).is_empty() {
    Advice { tone: :bad, text: "Nothing in the word list starts with {name}." }
  } else if name.size < words.shortest {
    Advice {
      tone: :plain,
      text: "Keep going. A name has {words.shortest} to {words.longest} letters.",
    }
  } else {
    Advice { tone: :plain, text: "{name} isn't in the word list, but it starts a word that is." }
  }
}

// The compass point in the middle of the widest gap between the ropes.
fn open_side(pegs: [Point], center: Point) -> Str {
  bearings = pegs.map(peg => F64(peg.y - center.y).atan2(F64(peg.x - center.x)) / tau).sorted()
  var widest = 0.0, middle = 0.0
  for i, bearing in bearings {
    gap = (bearings.get(i + 1) else (bearings[0] + 1.0)) - bearing
    if gap > widest { (widest, middle) = (gap, bearing + gap / 2.0) }
  }

  compass[(middle * 8.0).round().to_int_clamped(-8, 16).floor_mod(8)]
}
