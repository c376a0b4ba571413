// The campsites, from the fewest tents to the most.
import ./ground { Ground }
import ./maps

pub type Origin = built_in | made | received

// `id` is what a site's progress is saved under, and `par` is how many ropes its third star takes.
// One that the player made has none until its first quiet night.
pub data Site {
  key id: Text,
  title: Text,
  blurb: Text,
  par: Int?,
  ground: Ground,
  origin: Origin = :built_in,
}

pub const tour: List<Site> = [
  Site {
    id: "back-garden",
    title: "Back Garden",
    blurb: "Each letter of a tent's name runs a rope to a peg. Leave the campers a clear path to the washroom. Try SLEEP to begin.",
    par: 9,
    ground: ground.read(maps.back_garden),
  },
  Site {
    id: "duck-pond",
    title: "Duck Pond",
    blurb: "A rope that reaches the water shuts the way round it.",
    par: 14,
    ground: ground.read(maps.duck_pond),
  },
  Site {
    id: "orchard",
    title: "The Orchard",
    blurb: "Every tree is one more thing for a rope to end against.",
    par: 15,
    ground: ground.read(maps.orchard),
  },
  Site {
    id: "hedge-gap",
    title: "Gap in the Hedge",
    blurb: "There's one way through, and half the camp needs it.",
    par: 20,
    ground: ground.read(maps.hedge_gap),
  },
  Site {
    id: "two-bridges",
    title: "Two Bridges",
    blurb: "You can afford to rope off one bridge, but not both.",
    par: 21,
    ground: ground.read(maps.two_bridges),
  },
  Site {
    id: "back-to-back",
    title: "Back to Back",
    blurb: "Four neighbors, all reaching for the same pegs.",
    par: 22,
    ground: ground.read(maps.back_to_back),
  },
  Site {
    id: "island",
    title: "The Island",
    blurb: "Somebody thought that this was a good place for a washroom.",
    par: 25,
    ground: ground.read(maps.island),
  },
  Site {
    id: "walled-garden",
    title: "Walled Garden",
    blurb: "Pitch the awkward corners first, while the near pegs are free.",
    par: 26,
    ground: ground.read(maps.walled_garden),
  },
  Site {
    id: "bank-holiday",
    title: "Bank Holiday",
    blurb: "Six tents, and everyone had a second cup of tea.",
    par: 31,
    ground: ground.read(maps.bank_holiday),
  },
]

pub fn find(id: Str) -> Site? { tour.first_where(site => site.id == id) }

// The next site on the tour, if there is one.
pub fn after(id: Str) -> Site? { tour.get((try tour.find_where(site => site.id == id)) + 1) }
