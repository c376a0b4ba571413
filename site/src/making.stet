// The editor's state: the tool that's in hand, what it last did, and its own Undo.
import extra/undo { History }
import widgets/dialog
import ./advice { Advice, Tone }
import ./geometry { Point }
import ./ground { Direction, moved }
import ./plans { Capital, FenceMove, Piece, Plan }
import ./saved
import ./whereabouts
import ./wording

pub table Tool | label: Str     | is_for_corners: Bool | prompt: Str {
  peg          | "Peg"          | true                 | "Choose a corner for the peg."
  pitch        | "Pitch"        | false                | "Choose the square for the back of the tent."
  washroom     | "Washroom"     | false                | "Choose the square for the half with the door."
  tree         | "Tree"         | false                | "Choose a square for the tree."
  hedge        | "Hedge"        | false                | "Choose a square for the hedge."
  pond         | "Pond"         | false                | "Choose a square for the pond."
  remove_peg   | "Remove peg"   | true                 | "Choose a peg to remove."
  clear_square | "Clear square" | false                | "Choose a square, and what's on it will go."
}

pub var tool = Tool.peg
pub var letter: Capital = 'A'
pub var facing = Direction.east
pub var doormat = Direction.south
pub var other_half = Direction.west

// What came of the last press, if anything has.
pub var said: Advice? = none
pub var times_said = 0

// What one press of Undo does. Only a redrawing can cost the site its progress.
type StepBack = redraw(Plan) | move_fence(FenceMove)

var history = History<StepBack>.new()

// The site and the map that `history` leads back from. If another tab changes that map, Undo has to
// stop, or it would erase that tab's work.
var latest: (Text, Plan)? = none

live showing: (Text, Plan)? = if whereabouts.place is :editor(id)
    and whereabouts.kept is some(own) {
  (id, own.plan)
} else {
  none
}

pub live can_undo = @latest == @showing and @history.can_undo()

// A question about one site's map mustn't outlast its editor.
task start_afresh {
  restart on whereabouts.place

  change.stop()
  @said = none
}

pub fn take_up(chosen: Tool) { (@tool, @said) = (chosen, none) }

pub fn choose_letter(chosen: Capital) { @letter = chosen }

pub fn choose_facing(side: Direction) { @facing = side }

// These two can't be on the same side, so they change places.
pub fn choose_doormat(side: Direction) {
  if side == @other_half { @other_half = @doormat }
  @doormat = side
}

pub fn choose_other_half(side: Direction) {
  if side == @doormat { @doormat = @other_half }
  @other_half = side
}

// What the tool would put on a place. A pitch is placed by its back square.
pub fn piece_for(place: Point) -> Piece? {
  match @tool {
    :peg => Piece(place, :peg(@letter))
    :pitch => Piece(moved(place, @facing, 1), :pitch(@facing))
    :washroom => Piece(place, :washroom(@doormat, @other_half))
    :tree => Piece(place, :tree)
    :hedge => Piece(place, :hedge)
    :pond => Piece(place, :pond)
    :remove_peg | :clear_square => none
  }
}

pub fn use_tool(place: Point) {
  piece = piece_for(place) else return remove(place)
  (_, plan) = @showing else return
  wanted = plan.adding(piece) catch reason { return refuse(wording.refusal(plan, reason)) }
  change_to(wanted, "Placed {wording.piece_and_places(wanted, piece)}.")
}

pub fn remove(place: Point) {
  (_, plan) = @showing else return
  piece = plan.piece_on(place)
    else return refuse("There's nothing to remove on {wording.place_name(place)}.")
  change_to(plan.clearing(place), "Removed {wording.piece_name(plan, piece)}.")
}

pub fn move_fence(move: FenceMove) {
  change_fence(move, history_with(:move_fence(move.reversed())))
}

pub fn step_back() {
  if not @can_undo { return }
  (_, plan) = @showing else return
  var step = StepBack.redraw(plan), earlier = copy @history
  earlier.undo(edit step)
  match step {
    :redraw(wanted) => change(wanted, earlier, "Took back the last change.")
    :move_fence(move) => change_fence(move, earlier)
  }
}

fn say(tone: Tone, text: Str) {
  (@said, @times_said) = (Advice { tone, text }, @times_said + 1)
}

fn refuse(why: Str) { say(:bad, why) }

const out_of_date = "Another tab has just changed this map, so try that again."

fn history_with(step: StepBack) -> History<StepBack> {
  var later = if @latest == @showing { copy @history } else { History<StepBack>.new() }
  later.record(step)
  later
}

fn change_to(wanted: Plan, news: Str) {
  (_, plan) = @showing else return
  change(wanted, history_with(:redraw(plan)), news)
}

// `steps` is what the history becomes if the change is made.
action change(wanted: Plan, steps: History<StepBack>, news: Text) {
  skip if running

  (id, shown) = copy @showing else return
  var outcome = saved.redraw(id, shown, wanted, was_warned: false)
  if outcome == :needs_warning {
    is_agreed = await dialog.confirm(
      "Change the map?",
      detail: "That clears this site's tents, their Undo, its best score, its stars and its par. Links that you've sent will still work.",
      accept: "Clear and change",
      is_destructive: true,
    )
    if not is_agreed { return }
    outcome = saved.redraw(id, shown, wanted, was_warned: true)
  }

  if outcome != :done { return refuse(out_of_date) }
  (@history, @latest) = (steps, (id, wanted))
  say(:plain, news)
}

fn change_fence(move: FenceMove, steps: History<StepBack>) {
  (id, shown) = copy @showing else return
  outcome = saved.move_fence(id, shown, move)
  if outcome is :hindered(reason) { return refuse(wording.fence_refusal(shown, move, reason)) }
  if outcome != :done { return refuse(out_of_date) }
  (_, now) = copy @showing else panic("a site whose fence has just moved is in the editor")
  (@history, @latest) = (steps, (id, now))
  say(:plain, wording.fence_moved(now, move))
}
