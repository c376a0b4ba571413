import ./helpers/grid { square }
import ./helpers/samples { garden_plan }

fn site_in(kept: Visit) -> Site { kept.custom?.site("mine") else panic("it's kept") }

// Returns what came of each move, and of the night.
fn win(edit kept: Visit, site: Site) -> List<Outcome> {
  var played = play.Play(site, [:pitch(1, "HECTIC"), :pitch(0, "DATED")])
  var outcomes = List<Outcome>()
  for move in played.made { outcomes.push(kept.apply(:move(site, move))) }
  earned = played.fall_asleep() else panic("the camp is full")
  outcomes + [kept.apply(:night(site, earned, played.made))]
}

test "a new map clears a site's progress after a warning, and a new title clears nothing" {
  var kept = Visit { custom: Custom { plan: garden_plan } }
  expect win(edit kept, site_in(kept)) == [:done, :done, :done]
  expect kept.apply(:retitle("Ours")) == :done
  expect kept is Visit { moves: [_, _], best_score: 310, stars: 3, .. }
  expect site_in(kept).par == 11

  (before, treeless) = (copy kept, garden_plan.clearing(square(1, 1)))
  expect kept.apply(:redraw(garden_plan, treeless, false)) == :needs_warning and kept == before
  expect kept.apply(:redraw(garden_plan, garden_plan, false)) == :done and kept == before
  expect kept.apply(:redraw(treeless, garden_plan, true)) == :out_of_date and kept == before
  expect kept.apply(:redraw(garden_plan, treeless, true)) == :done
  expect kept == Visit { custom: Custom { title: "Ours", plan: treeless } }
}

test "moves and a night on a map that has since changed aren't saved" {
  var kept = Visit { custom: Custom { plan: garden_plan } }
  stale = site_in(kept)
  expect kept.apply(:redraw(garden_plan, garden_plan.clearing(square(1, 1)), false)) == :done
  before = copy kept
  expect win(edit kept, stale) == [:out_of_date, :out_of_date, :out_of_date] and kept == before
}
