import ./camp { Tent }
import ./sites

const garden = sites.tour[0]

fn names(play: Play) -> List<Text> {
  [0, 1].map(pitch => play.camp.tents.get(pitch)?.name else "")
}

test "nothing can be typed, pitched, struck or undone until morning" {
  var play = Play(garden, [:pitch(0, "SLEEP"), :pitch(1, "HUT")])
  expect play.fall_asleep() is not none
  asleep = copy play
  play.write("mist")
  play.select(1)
  expect not (play.pitch() or play.strike(0) or play.strike_all() or play.undo())
  expect play.fall_asleep() is none and play == asleep

  play.wake_up()
  play.write("mist")
  expect play.pitch() and names(play) == ["MIST", "HUT"]
}

test "night doesn't fall on an empty pitch, or on a half-typed name" {
  var play = Play(garden, [:pitch(0, "SLEEP")])
  expect play.fall_asleep() is none
  play.write("hut")
  expect play.fall_asleep() is none and play.pitch()
  play.write("h")
  expect play.fall_asleep() is none
  play.write("?")
  expect play.fall_asleep() is not none
}

test "a night earns what its pitched tents are worth, and not what was tried before" {
  var play = Play(garden, [:pitch(0, "SLEEP"), :pitch(1, "HUT")])
  play.select(1)
  play.write("dream")
  expect play.outlook().tally.safe == 0
  play.write("")
  expect play.fall_asleep() == Earnings { site_id: "back-garden", score: 280, stars: 2 }
}

// SLEEP and DREAM compete for pegs, CAT falls over for Ada, and SL isn't a word.
type Name = sleep | dream | hut | mist | cat | sl
type Camper = ada | bo
type Step = name(Camper, Name) | strike(Camper) | strike_all | undo | reload

test "Undo goes back through every camp that has stood, even after a reload" (steps: List<Step>) {
  var play = Play(garden, []), earlier = List<Map<Int, Tent>>()
  for step in steps {
    before = copy play.camp.tents
    match step {
      :name(camper, name) => {
        play.select(Int(camper))
        play.write(name.name)
        if play.pitch() {
          expect names(play)[Int(camper)] == name.name.upper_ascii() and play.typed == ""
          earlier.push(before)
        }
      }
      :strike(camper) => if play.strike(Int(camper)) { earlier.push(before) }
      :strike_all => if play.strike_all() { earlier.push(before) }
      :undo => {
        expect play.undo() == not earlier.is_empty()
        expect play.camp.tents == (earlier.pop() else Map())
      }
      :reload => {
        play = Play(garden, play.made)
        expect play.camp.tents == before
      }
    }
  }
}

test "any saved moves can all be undone, with a name tried after each" (made: List<Move>) {
  var play = Play(garden, made)
  while play.undo() {
    play.write("hut")
    expect play.outlook().paths.size == 2
  }

  expect play.camp.tents.is_empty()
}
