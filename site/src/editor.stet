// The screen on which a site is made.
import icons { Icon }
import unicode
import ./custom { Custom, Title }
import ./ground { Direction }
import ./making { Tool }
import ./plans { Capital }
import ./saved
import ./sharing { Sharing }
import ./whereabouts
import ./wording

pub view EditorPanel(id: Text, own: Custom) {
  // The field isn't focused after a tap, since a phone's keyboard would then cover the map.
  fn play(event: PointerEvent) {
    whereabouts.open(:play(id))
    if not event.touch { Window.focus("name") }
  }

  <Tools/>
  <p class="said" class.refused={making.said?.tone == some(:bad)} role="status">
    // The key has a screen reader say it again, even if the words are the same.
    <span key={making.times_said}>{making.said?.text else making.tool.prompt}</span>
  </p>
  <div class="row">
    <button class="ghost" disabled={not making.can_undo} on.click={making.step_back()}>
      <Icon name={icons.undo_2}/>"Undo"
    </button>
    <button
      class="primary end"
      disabled={not own.plan.is_playable()}
      aria-describedby="readiness"
      on.click={play(event)}
    >
      <Icon name={icons.tent}/>"Play"
    </button>
  </div>
  <p id="readiness" class.unready={not own.plan.is_playable()} role="status">
    {wording.readiness(own.plan)}
  </p>
  <TitleField id={id} title={own.title}/>
  <Sharing own={own}/>
  <p id="keys" class="muted keys">
    "On the map, the arrow keys move, Enter uses the tool, and Delete removes. With the Peg tool, a letter's key places its peg."
  </p>
  <section id="pieces" class="sr-only" aria-labelledby="pieces-heading">
    <h3 id="pieces-heading">
      "On the map, which is {own.plan.columns} wide and {own.plan.rows} deep"
    </h3>
    <ul>
      for piece in own.plan.pieces key (piece.x, piece.y) {
        <li>{wording.piece_and_places(own.plan, piece)}</li>
      }
    </ul>
  </section>
}

view TitleField(id: Text, title: Text) {
  // What's in the field may have spaces at its ends, or not be a title at all.
  var typed: Text? = none
  live is_refused = @typed is some(text) and Title.of(unicode.trim(text)) is none

  fn hear_edit(text: Text) {
    @typed = text
    if Title.of(unicode.trim(text)) is some(wanted) { saved.retitle(id, wanted) }
  }

  <div class="title">
    <label for="title">"Title"</label>
    <input
      id="title"
      autocomplete="off"
      aria-describedby="title-rule"
      aria-invalid={@is_refused}
      value={@typed else title}
      on.input={hear_edit(value)}
      on.blur={if not @is_refused { @typed = none }}
    />
    <small id="title-rule" class.refused={@is_refused} role="status">
      if @is_refused { "Not saved. A title has " }
      "1 to {custom.longest_title} characters"
    </small>
  </div>
}

view Tools() {
  <fieldset class="tools" aria-label="Tool">
    for tool in Tool.all {
      <label class.chosen={tool == making.tool}>
        <input
          type="radio"
          name="tool"
          checked={tool == making.tool}
          on.change={making.take_up(tool)}
        />
        {tool.label}
      </label>
    }
  </fieldset>
  <div class="options">
    match making.tool {
      :peg => {
        <label>
          "Letter"
          <select
            value={Int(making.letter)}
            on.change={making.choose_letter(Capital.of(value) else return)}
          >
            for letter in 65..=90 { <option value={letter}>{Char(u8(letter))}</option> }
          </select>
        </label>
      }
      :pitch => {
        <Side label="Facing" side={making.facing} on.choose={making.choose_facing(value)}/>
      }
      :washroom => {
        <Side label="Doormat" side={making.doormat} on.choose={making.choose_doormat(value)}/>
        <Side
          label="Other half"
          side={making.other_half}
          on.choose={making.choose_other_half(value)}
        />
      }
      :tree | :hedge | :pond | :remove_peg | :clear_square => {}
    }
  </div>
}

view Side(label: Str, side: Direction, on.choose: Direction) {
  <label>
    {label}
    <select value={side} on.change={on.choose(value)}>
      for choice in Direction.all { <option value={choice.name}>{choice.name}</option> }
    </select>
  </label>
}
