// Says what's where on a plan, why a change was refused, and what a plan still needs.
import ./campers
import ./custom { FenceRefusal }
import ./geometry { Point }
import ./ground { is_corner }
import ./plans { FenceMove, Piece, Plan, Refusal }

pub fn place_name(place: Point) -> Text {
  if is_corner(place) {
    "corner {place.x / 2} east and {place.y / 2} south"
  } else {
    "column {place.x / 2 + 1} of row {place.y / 2 + 1}"
  }
}

fn camper_of(plan: Plan, pitch: Piece) -> Str {
  number = plan.pieces.filter(piece => piece.thing is :pitch(_)).find(pitch)
  campers.name(number else panic("the pitch is on the plan"))
}

pub fn piece_name(plan: Plan, piece: Piece) -> Text {
  match piece.thing {
    :peg(letter) => "peg {Char(letter)}"
    :tree => "a tree"
    :hedge => "a hedge"
    :pond => "a pond"
    :pitch(facing) => "{camper_of(plan, piece)}'s pitch, facing {facing.name}"
    :washroom(_, _) => "the washroom"
  }
}

pub fn contents(plan: Plan, place: Point) -> Text {
  piece = plan.piece_on(place) else return if is_corner(place) { "no peg" } else { "lawn" }
  is_doormat = place == piece.places()[2]
  match piece.thing {
    :pitch(_) if is_doormat => "{camper_of(plan, piece)}'s doormat"
    :washroom(_, _) if is_doormat => "the washroom's doormat"
    else => piece_name(plan, piece)
  }
}

pub fn piece_and_places(plan: Plan, piece: Piece) -> Text {
  places = piece.places()
  (first, second, doormat) = (place_name(places[0]), place_name(places[1]), place_name(places[2]))
  if first == second { return "{piece_name(plan, piece)} on {first}" }
  "{piece_name(plan, piece)}, on {first} and {second}, with its doormat on {doormat}"
}

pub fn refusal(plan: Plan, reason: Refusal) -> Text {
  why: Text = match reason {
    :taken(place) => "{place_name(place)} already has {contents(plan, place)}"
    :outside => "part of it would be outside the fence"
    :misshapen => "its doormat would be on its other half"
    :too_many_pegs => "a site has at most {plans.most_pegs} pegs"
    :too_many_pitches => "a site has at most {plans.most_pitches} pitches"
    :second_washroom => "the site has a washroom already"
  }

  "That can't go there: {why}."
}

pub fn way(move: FenceMove) -> Str {
  if move.is_out { "out" } else { "in" }
}

pub fn fence_moved(now: Plan, move: FenceMove) -> Text {
  "Moved the {move.side.name} side {way(move)}. The map is now {now.columns} wide and {now.rows} deep."
}

pub fn fence_refusal(plan: Plan, move: FenceMove, reason: FenceRefusal) -> Text {
  limit = if move.is_out { "at most" } else { "at least" }
  why: Text = match reason {
    :on_the_map(:width) => "a map is {limit} {plan.columns} squares wide"
    :on_the_map(:depth) => "a map is {limit} {plan.rows} squares deep"
    :on_the_map(:in_the_way(place)) =>
      "{contents(plan, place)} on {place_name(place)} would be left outside"
    :needed_for_par => "your par needs that strip. Make par without it first"
  }

  "The {move.side.name} side can't move {way(move)}: {why}."
}

pub fn readiness(plan: Plan) -> Text {
  if plan.is_playable() { return "This site can be played." }
  land = plan.ground()
  why: Text = match (land.pitches.is_empty(), plan.has_washroom()) {
    (true, false) => "It needs a pitch and a washroom."
    (true, true) => "It needs a pitch."
    (false, false) => "It needs a washroom."
    (false, true) => {
      names = plans.cut_off(land).map(number => Text(campers.name(number)))
      "{campers.in_a_list(names)} can't reach the washroom."
    }
  }

  "This site can't be played yet. {why}"
}
