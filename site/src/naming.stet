// The form in which the selected tent is given a name.
import icons { Icon }
import ./advice { Advice }
import ./campers
import ./game
import ./ideas { Ideas }
import ./words

live camper = campers.name(game.selected)

live said: Advice = if game.attempt is some(attempt) {
  advice.about(attempt, game.site.ground, game.selected, tripped())
} else if game.camp.tents.has(game.selected) {
  Advice { tone: :plain, text: "Spell another word to pitch this tent afresh." }
} else {
  Advice {
    tone: :plain,
    text: "Type a word, or tap pegs to spell one. Its pegs must surround the tent.",
  }
}

fn tripped() -> List<Text> {
  var names = List<Text>()
  for number, path in game.paths {
    if not path.trips.is_empty() { names.push(campers.name(number)) }
  }

  names
}

fn submit() {
  if not game.can_pitch { return }
  game.pitch()
  if game.can_sleep and game.tally.is_quiet() { Window.focus("nightfall") }
}

// Lets someone type a name without first clicking in the field.
pub fn hear_key(event: KeyEvent) {
  if game.is_night or event.in_text_field or event.ctrl or event.meta or event.alt { return }
  if event.key == "Backspace" {
    game.remove_letter()
  } else if event.key.size == 1 and event.key[0] is 'a'..='z' | 'A'..='Z' {
    game.add_letter(event.key)
  } else {
    if event.key == "Enter" and event.target_is_self { submit() }
    return
  }

  event.prevent_default()
  Window.focus("name")
}

// This comes before the edit, so that even letters which are selected stay.
fn refuse_stray_key(event: TextEvent) {
  if not event.text.is_empty() and words.tidy(event.text).is_empty() { event.prevent_default() }
}

// A paste, a ninth letter or a phone's keyboard can still put in more than a name keeps. The field
// is then rewritten, which would send the caret to its end.
fn hear_edit(text: Str, event: TextEvent) {
  game.write(text)
  if game.typed != text and event.selection is some((_, caret)) {
    Window.place_caret("name", words.tidy(text.first_bytes(caret)))
  }
}

pub view NameForm() {
  <form class="camper-{game.selected}" on.submit={submit()}>
    <label for="name">"Name {@camper}'s tent"</label>
    <div class="entry">
      <input
        id="name"
        autocomplete="off"
        autocapitalize="characters"
        spellcheck="false"
        placeholder={game.camp.tents.get(game.selected)?.name}
        aria-describedby="advice"
        value={game.typed}
        on.beforeinput={refuse_stray_key(event)}
        on.input={hear_edit(value, event)}
        on.keydown.escape={game.write("")}
      />
      <button
        type="button"
        class="ghost icon"
        aria-label="Delete the last letter"
        disabled={game.draft.is_empty()}
        on.click={game.remove_letter()}
      >
        <Icon name={icons.delete}/>
      </button>
      <button id="pitch" class="pitch-it" disabled={not game.can_pitch}>"Pitch"</button>
    </div>
    <p id="advice" class="advice tone-{@said.tone.name}" role="status">{@said.text}</p>
    <Ideas/>
  </form>
}
