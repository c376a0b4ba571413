// The map in the editor. It's drawn as it is in play, under a grid of buttons, which are on its
// squares or on its corners as the tool needs.
import widgets/list_keys
import ./drawing
import ./forecast
import ./geometry { Point }
import ./ground { Ground, is_square }
import ./making
import ./plans { Capital, Plan }
import ./rigging { Doormat, Peg, TentPitch }
import ./scenery { Scenery }
import ./trails { Trails }
import ./wording

pub view Plot(plan: Plan) {
  // The place that the mouse or the keyboard is on.
  var aim: Point? = none
  live land = plan.ground()

  <div class="plot" style.--shape={drawing.shape(@land)}>
    <svg viewBox={drawing.view_box(@land)} aria-hidden="true">
      <Scenery land={@land}/>
      for number, pitch in @land.pitches key number { <Doormat number={number} pitch={pitch}/> }
      if plan.is_playable() { <Trails walks={forecast.with_ropes(@land, []).paths}/> }
      for number, pitch in @land.pitches key number {
        <TentPitch number={number} pitch={pitch} name={none} is_up={false} is_selected={false}/>
      }
      for at, letter in @land.pegs key (at.x, at.y) {
        <Peg at={at} letter={letter} holder={none} is_faded={false} is_bold={false}/>
      }
      // The aim may still be on a corner, if the keyboard has just changed the tool.
      if @aim is some(place) and is_square(place) { <Footprint place={place}/> }
    </svg>
    <Grid plan={plan} land={@land} aim={edit @aim}/>
  </div>
}

// The three squares that a pitch or the washroom would take.
view Footprint(place: Point) {
  piece = making.piece_for(place) else return

  if piece.thing is :pitch(_) | :washroom(_, _) {
    for i, square in piece.places() key i {
      <rect
        class="footprint"
        class.mat={i == 2}
        transform={drawing.place(square)}
        x="-26"
        y="-26"
        width="52"
        height="52"
        rx="8"
      />
    }
  }
}

view Grid(plan: Plan, land: Ground, edit aim: Point?) {
  // The column and the row that Tab stops at, from 0.
  var wanted: (Size, Size) = (0, 0)
  live extra = if making.tool.is_for_corners { 1 } else { 0 }
  live columns: Size = plan.columns + @extra
  live rows: Size = plan.rows + @extra
  live cursor = (min(@wanted.0, @columns - 1), min(@wanted.1, @rows - 1))
  live margin = drawing.verge - @extra * drawing.unit

  task start_on_the_map { Window.focus("place-0-0") }

  fn place_at(column: Int, row: Int) -> Point {
    Point { x: 2 * column + 1 - @extra, y: 2 * row + 1 - @extra }
  }

  fn hear_key(event: KeyEvent) {
    (column, row) = @cursor
    place = place_at(column, row)
    if event.ctrl or event.meta or event.alt {
      if event.alt or event.shift or event.key != "z" { return }
      making.step_back()
    } else if event.key is "Delete" | "Backspace" {
      making.remove(place)
    } else if making.tool == :peg
        and event.key.size == 1
        and Capital.of(event.key.upper_ascii()[0]) is some(typed) {
      making.choose_letter(typed)
      making.use_tool(place)
    } else if list_keys.move_for(event.key, :row) is some(move) {
      Window.focus("place-{step(move, column, @columns)}-{row}")
    } else if list_keys.move_for(event.key, :column) is some(move) {
      Window.focus("place-{column}-{step(move, row, @rows)}")
    } else {
      return
    }

    event.prevent_default()
  }

  <div
    class="places"
    class.corners={making.tool.is_for_corners}
    role="grid"
    aria-label="The map's {if making.tool.is_for_corners { "corners" } else { "squares" }}"
    aria-describedby="keys"
    style.left="{share(@margin, drawing.width(land))}%"
    style.right="{share(@margin, drawing.width(land))}%"
    style.top="{share(@margin, drawing.height(land))}%"
    style.bottom="{share(@margin, drawing.height(land))}%"
    on.keydown={hear_key(event)}
    // The grid itself gets the focus if the fence comes in over the place that had it.
    on.focus={Window.focus("place-{@cursor.0}-{@cursor.1}")}
    on.pointerleave={@aim = none}
    on.focusout={@aim = none}
  >
    for row in 0..@rows {
      <div role="row">
        for column in 0..@columns {
          place = place_at(column, row)
          <button
            id="place-{column}-{row}"
            class="plain"
            role="gridcell"
            tabindex={if (column, row) == @cursor { 0 } else { -1 }}
            aria-label="{wording.place_name(place)}: {wording.contents(plan, place)}"
            on.pointerenter={@aim = place}
            on.focus={(@wanted, @aim) = ((column, row), place)}
            on.click={
              (@wanted, @aim) = ((column, row), none)
              making.use_tool(place)
            }
          ></button>
        }
      </div>
    }
  </div>
}

fn step(move: list_keys.Move, from: Size, count: Size) -> Size {
  list_keys.item_after(move, from, count, :stop, _ => true) else from
}

// A length as a percentage of the picture, whose lawn is `across` that way.
fn share(length: Int, across: Int) -> F64 { 100.0 * F64(length) / F64(across + 2 * drawing.verge) }
