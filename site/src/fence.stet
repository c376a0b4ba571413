// The editor's buttons for moving the fence. They come before the map, so that they stay under a
// finger while it changes size.
import ./ground { Direction }
import ./making
import ./plans { FenceMove, Plan }
import ./wording

pub view FenceBar(plan: Plan) {
  <div class="fence" role="group" aria-label="Move the fence">
    <p>
      <strong>"Fence"</strong> <span class="size">"{plan.columns} wide and {plan.rows} deep"</span>
    </p>
    for side in Direction.all {
      <div class="fence-side">
        <span aria-hidden="true">{side.name}</span>
        <Mover move={FenceMove { side, is_out: true }}/>
        <Mover move={FenceMove { side, is_out: false }}/>
      </div>
    }
  </div>
}

// It's never disabled, since a press is how the maker learns what's in the way.
view Mover(move: FenceMove) {
  <button
    aria-label="Move the {move.side.name} side {wording.way(move)}"
    on.click={making.move_fence(move)}
  >
    {wording.way(move)}
  </button>
}
