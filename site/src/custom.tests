import json
import random
import ./camp { Camp }
import ./geometry { Point }
import ./ground { Direction }
import ./helpers/grid { square }
import ./helpers/samples { garden_plan, ground_of }
import ./links
import ./plans { Piece }
import ./play
import ./visits { Visit }
import ./warden

test "par is the most ropes that the maker has had on a quiet night" {
  var own = Custom { plan: garden_plan }
  nights: List<(Text, Text, Int?)> = [
    ("SLEEP", "HOME", none), ("SLEEP", "HUT", 8), ("SLEEP", "HERO", 9), ("SLEEP", "HUT", 9),
    ("SLEEP", "DREAM", 9),
  ]
  for (ada, bo, expected) in nights {
    own = own.after_night([:pitch(0, ada), :pitch(1, bo)])
    expect own.site("mine").par == expected
  }
}

test "a received site's par never moves" {
  own = Custom { plan: garden_plan }.after_night([:pitch(0, "SLEEP"), :pitch(1, "HUT")])
  sent = Custom { ..own, is_received: true }
  expect sent.after_night([:pitch(0, "SLEEP"), :pitch(1, "HERO")]) == sent
}

test "a title has 1 to 24 characters, however many bytes they take" {
  for fine in ["x", "x".repeat(24), "⛺".repeat(24), "🌲".repeat(24)] {
    expect Title.of(fine) is not none
  }

  for bad in ["", "  ", "x".repeat(25), "é".repeat(25)] { expect Title.of(bad) is none }
}

const east_out = FenceMove { side: :east, is_out: true }
const east_in = FenceMove { side: :east, is_out: false }

// On Back Garden, these are only quiet with another strip to the east.
const round_the_east: List<Move> = [:pitch(0, "SLEEP"), :pitch(1, "HEAL")]

fn widened() -> Custom { Custom { plan: garden_plan }.moving_fence(east_out, []) }

fn opens(own: Custom) -> Bool {
  links.write(own) is some(code) and links.read(code) is not none
}

test "a side can't come in over a strip that the par needs" {
  own = widened().after_night(round_the_east)
  tents: List<Move> = each(
    round_the_east,
    [],
    [:pitch(0, "SLEEP"), :pitch(1, "HUT")],
    [:pitch(0, "SLEEP"), :pitch(1, "NIGHT")],
  )
  expect own.par?.ropes == 9 and own.moving_fence(east_in, tents) fails FenceRefusal.needed_for_par
}

test "it can if the tents that stand make the par without it, and the link then has their moves" {
  tents: List<Move> = [:pitch(0, "SLEEP"), :pitch(1, "HERO")]
  own = widened().after_night(round_the_east).moving_fence(east_in, round_the_east + tents)
  expect own == Custom {
    plan: garden_plan,
    par: Par { ropes: 9, night_moves: round_the_east, link_moves: tents },
  } and opens(own)
}

test "it can if only the tents that stand need it" {
  tents: List<Move> = [:pitch(0, "SLEEP"), :pitch(1, "NIGHT")]
  own = widened().after_night(tents).after_night(round_the_east)
  expect own.moving_fence(east_in, round_the_east)
    == Custom { plan: garden_plan }.after_night(tents)
}

test "a side can cut campers off only while there's no par" {
  north_in = FenceMove { side: :north, is_out: false }
  hedged = plans.copy_of(ground_of("hedge-gap")).adding(Piece(square(7, 5), :hedge))
  own = Custom { plan: hedged }.moving_fence(north_in.reversed(), [])
  tents = wardens_tents(own.plan)
  expect own.moving_fence(north_in, tents) == Custom { plan: hedged }
  expect own.after_night(tents).moving_fence(north_in, tents) fails FenceRefusal.needed_for_par
}

test "a saved par that its moves don't bear out holds no side back" {
  own = Custom { plan: garden_plan, par: Par(Solution { ropes: 12, moves: round_the_east }) }
  expect own.moving_fence(east_out, []).moving_fence(east_in, []) == own
}

fn wardens_tents(plan: Plan) -> List<Move> {
  var standing = Camp(plan.ground()), made = List<Move>()
  for number in 0..standing.ground.pitches.size {
    name = warden.hint(standing, number) else panic("the warden finds a quiet night here")
    expect standing.pitch(number, name)
    made.push(:pitch(number, name))
  }

  made
}

// Each camper's name and pegs, measured from the washroom so that the fence doesn't come into it.
fn rigging(plan: Plan, made: [Move]) -> List<(Int, Text, List<Point>)> {
  land = plan.ground()
  moves.replay(land, made).tents.map((number, tent) => {
    ends = [land.pitches[number].center] + tent.pegs
    (
      number,
      tent.name,
      ends.map(at => Point { x: at.x - land.washroom.x, y: at.y - land.washroom.y }),
    )
  })
}

test "wherever the fence goes, each rope keeps its peg, and the link opens with the same par" {
  set_time_limit(120s)
  number = each(0..6)
  var own = Custom { plan: plans.copy_of(sites.tour[number].ground) }, rng = random.new(number)
  made = wardens_tents(own.plan)
  own = own.after_night(made)
  (rigged, earned) = (rigging(own.plan, made), copy own.par)
  for _ in 0..20 {
    move = FenceMove { side: Direction.all[rng.below(4)], is_out: rng.below(2) == 0 }
    next = own.moving_fence(move, []) catch _ { continue }
    expect rigging(next.plan, made) == rigged and next.par == earned and opens(next)
    expect next.moving_fence(move.reversed(), []) == own
    own = next
  }

  expect rigged.size > 1
}

fn widened_all_round() -> Custom {
  var own = Custom { plan: garden_plan }
  for side in Direction.all { own = own.moving_fence(FenceMove { side, is_out: true }, []) }
  own
}

fn is_quiet(plan: Plan, made: [Move]) -> Bool {
  var played = play.Play(Custom { plan }.site("mine"), made)
  played.fall_asleep() is some(earned) and earned.stars == 3
}

test "however its tents came to stand, a par holds back just the sides that its night needed" {
  set_time_limit(120s)
  names: List<List<Text>> = [
    ["SLEEP", "IDYLL", "SIEGE", "POISE", "GIDDY", "HONES"],
    ["HEAL", "HERO", "LEASH", "WAND", "HELL", "TEAS"],
  ]
  var rng = random.new(each(0..4)), made = List<Move>(), held = 0, moved = 0
  wide = widened_all_round()
  for _ in 0..80 {
    number = rng.below(2)
    made.push(
      if rng.below(6) == 0 { :strike(number) } else { :pitch(number, names[number][rng.below(6)]) }
    )
    if not is_quiet(wide.plan, made) { continue }
    own = wide.after_night(made)
    for side in Direction.all {
      move = FenceMove { side, is_out: false }
      if is_quiet(wide.plan.moving_fence(move), made) {
        expect opens(own.moving_fence(move, []))
        moved += 1
      } else {
        expect own.moving_fence(move, []) fails FenceRefusal.needed_for_par
        held += 1
      }
    }
  }

  expect held > 0 and moved > 0
}

test "tents that freed one side never hold back another that the par's night is quiet without" {
  set_time_limit(120s)

  // Each makes a par of 9, and needs a different side's strip.
  camps: List<List<Move>> = [
    round_the_east,
    [:pitch(0, "POISE"), :pitch(1, "WAND")],
    [:pitch(0, "GIDDY"), :pitch(1, "HELL")],
    [:pitch(0, "HONES"), :pitch(1, "TEAS")],
  ]
  number = each(0..camps.size)
  var own = widened_all_round().after_night(camps[number]), rng = random.new(number)
  for _ in 0..60 {
    move = FenceMove { side: Direction.all[rng.below(4)], is_out: rng.below(5) < 2 }
    wanted = own.plan.moving_fence(move) catch _ { continue }
    standing: List<Move> = if rng.below(2) == 0 { camps[rng.below(camps.size)] } else { [] }
    own = own.moving_fence(move, standing) catch _ {
      expect not is_quiet(wanted, camps[number]) and not is_quiet(wanted, standing)
      continue
    }

    expect own.par?.ropes == 9 and opens(own)
  }
}

test "the moves of a par's night are saved apart only when its link has others" {
  as_set = widened().after_night(round_the_east)
  freed = as_set.moving_fence(east_in, [:pitch(0, "SLEEP"), :pitch(1, "HERO")])
  heal = `[{"pitch":[0,"SLEEP"]},{"pitch":[1,"HEAL"]}]`
  hero = `[{"pitch":[0,"SLEEP"]},{"pitch":[1,"HERO"]}]`
  (own, ending) = each(
    (widened(), `"is_received":false}`),
    (as_set, `"par":{"ropes":9,"moves":` + heal + `},"is_received":false}`),
    (
      freed,
      `"par":{"ropes":9,"moves":` + hero + `},"is_received":false,"night_moves":` + heal + "}",
    ),
  )
  site = `{"title":"My site","plan":` + json.encode(own.plan) + "," + ending
  text = `{"moves":[],"best_score":0,"stars":0,"custom":` + site + "}"
  expect json.encode(Visit { custom: own }) == text and json.try_decode<Visit>(text)?.custom == own
}
