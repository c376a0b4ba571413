// A new site for each day, which is the same for everyone. It takes the land from one of the
// tour's, turns it over, and deals the letters out again until the warden can earn three stars on
// it.
import random
import time { Date }
import ./camp { Camp }
import ./geometry { Point }
import ./ground { Direction, Ground, Pitch }
import ./sites { Site }
import ./warden

pub const title = "Wild Camping"

pub const patience = 3000

const most_deals = 40

// A day's puzzle should be neither the easiest nor the largest.
const borrowed: List<Site> = sites.tour[2..sites.tour.size - 1]

const id_prefix = "wild-"

pub fn id_for(day: Date) -> Text { "{id_prefix}{day}" }

pub fn is_id(id: Str) -> Bool { id.starts_with(id_prefix) }

pub fn site_for(day: Date, deals: Int = most_deals) -> Site {
  var rng = random.new(day.day_number())
  model = borrowed[Int(day.day_number()).floor_mod(borrowed.size)]
  var site = Site {
    ..model,
    id: id_for(day),
    title,
    blurb: "The pegs for {day}. There are new ones every day.",
    ground: turned_over(model.ground),
  }

  for _ in 0..deals {
    land = dealt(copy site.ground, edit rng)
    if warden.search(Camp(copy land), 0, warden.par_names, patience) is not none {
      return Site { ..site, ground: land, par: warden.par_name_size * land.pitches.size }
    }
  }

  // After so much bad luck, the tour's own letters at least make a site that can be won.
  site
}

fn dealt(take land: Ground, edit rng: random.Rng) -> Ground {
  var letters = land.pegs.values()
  rng.shuffle(edit letters)
  for i, peg in land.pegs.keys() { land.pegs[peg] = letters[i] }
  land
}

// Swaps east and west. The pegs keep their order, so a tie that went to the west goes to the east.
fn turned_over(land: Ground) -> Ground {
  width = 2 * land.columns
  Ground {
    ..land,
    lawn: Set.of(land.lawn.keys().map(square => mirrored(square, width))),
    obstacles: Map.of(
      land.obstacles.keys(),
      square => (mirrored(square, width), land.obstacles[square]),
    ),
    pegs: Map.of(land.pegs.keys(), peg => (mirrored(peg, width), land.pegs[peg])),
    pitches: land.pitches.map(pitch => Pitch {
      center: mirrored(pitch.center, width),
      facing: reflected(pitch.facing),
    }),
    washroom: mirrored(land.washroom, width),
  }
}

fn mirrored(at: Point, width: Int) -> Point { Point { x: width - at.x, y: at.y } }

table reflected(facing: Direction) -> Direction {
  :east  => :west
  :west  => :east
  :north => :north
  :south => :south
}
