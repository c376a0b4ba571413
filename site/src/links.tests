import ./helpers/grid { corner, expect_on_the_grid, square }
import ./helpers/samples { garden_plan, ground_of }
import ./moves { Move }
import ./plans { Piece }
import ./play { Play }

const earned = Solution { ropes: 11, moves: [:pitch(1, "HECTIC"), :pitch(0, "DATED")] }

fn code_of(plan: Plan, best: Solution) -> Text {
  write(Custom { plan, par: Par(best) }) else panic("it has a par")
}

fn expect_three_stars(found: Received) {
  var played = Play(found.custom.site("sent"), [])
  for move in found.custom.par?.link_moves else [] {
    match move {
      :pitch(number, name) => {
        played.select(number)
        played.write(name)
        expect played.pitch()
      }
      :strike(number) => expect played.strike(number)
      :strike_all => expect played.strike_all()
    }
  }

  expect played.fall_asleep()?.stars == 3
}

test "a link reads back as the site that was sent, and doesn't show its names" {
  site = Custom { title: "Zoë's <b>field</b> & #2", plan: garden_plan, par: Par(earned) }
  code = write(site) else panic("it has a par")
  expect read(code)?.custom == Custom { ..site, is_received: true }
  expect not code.upper_ascii().contains("HECTIC") and not code.upper_ascii().contains("DATED")
  expect write(Custom { plan: garden_plan }) is none
}

test "a link that's cut short anywhere is refused" {
  code = code_of(garden_plan, earned)
  for size in 0..code.size { expect read(code.first_bytes(size)) is none }
}

test "a link that doesn't bear out its par is refused" {
  claimed = each(
    Solution { ..earned, ropes: 17 },
    Solution { ..earned, ropes: 10 },
    Solution { ropes: 0, moves: [] },
    Solution { ropes: 6, moves: earned.moves[..1] },
    Solution { ropes: 9, moves: [:pitch(0, "SLEEP"), :pitch(1, "HOME")] },
    Solution { ropes: 11, moves: [:pitch(1, "HECTIC"), :pitch(0, "DATDE")] },
  )
  expect read(code_of(garden_plan, claimed)) is none
}

test "a link to a map that can't be played is refused, and doesn't panic" {
  walled = garden_plan
    .adding(Piece(square(4, 2), :pond))
    .adding(Piece(square(6, 2), :tree))
    .adding(Piece(square(5, 3), :hedge))
  expect read(code_of(walled, earned)) is none
  expect read(code_of(garden_plan.clearing(square(5, 1)), earned)) is none
  expect read(code_of(garden_plan.clearing(square(2, 4)).clearing(square(7, 5)), Solution {
    ropes: 0,
    moves: [],
  })) is none
}

test "a link with any one byte changed is refused, or can be won with three stars" {
  set_time_limit(120s)
  whole = bytes.encode(Sent { title: "My site", plan: garden_plan, par: earned })
  var opened = 0
  for at in 0..whole.size {
    for change in [1, 2, 3, 4, 16, 32, 128] {
      var edited = copy whole
      edited[at] ^= u8(change)
      found = read(codec.base64_url(edited)) else continue
      expect_on_the_grid(found.custom.plan.ground())
      expect_three_stars(found)
      opened += 1
    }
  }

  expect opened > 50
}

test "moves that pad a link aren't kept" {
  padding = List.filled(5000, Move.pitch(0, "X".repeat(100)))
  expect read(code_of(garden_plan, Solution {
    ..earned,
    moves: padding + earned.moves,
  }))?.custom.par == Par(earned)
}

test "the fullest map makes a link of under 2,000 characters, where the same moves do the same" {
  solution: List<Move> = [
    :pitch(2, "HOEING"), :pitch(1, "CRAFTS"), :pitch(0, "RAILED"), :pitch(3, "SHOVES"),
    :pitch(5, "DILATE"), :pitch(4, "NEGATE"),
  ]
  var plan = plans.copy_of(ground_of("bank-holiday"))
  for east in 5..11 { plan = plan.adding(Piece(corner(east, 1), :peg('Q'))) }
  for at in plan.ground().lawn {
    fuller = plan.adding(Piece(at, :tree)) catch _ { continue }
    if fuller.is_playable() and par.set_by(fuller.ground(), solution) is not none { plan = fuller }
  }

  made = Custom { title: "🌲".repeat(24), plan }.after_night(solution)
  code = write(made) else panic("that night was quiet")
  found = read(code) else panic("the link is whole")
  expect code.size < 2000 and plans.count_pegs(plan.pieces) == 60 and plan.pieces.size > 120
  expect_three_stars(found)
  for played in [solution, solution.reversed()] {
    (here, there) = (Play(made.site("made"), played), Play(found.custom.site("sent"), played))
    expect here.camp == there.camp and here.outlook() == there.outlook()
  }
}
