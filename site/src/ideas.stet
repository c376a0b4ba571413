// Help with finding a name: words that go on from what's typed, or else the warden's hint.
import icons { Icon }
import widgets/toasts
import ./campers
import ./game
import ./warden

const most_completions = 4

live completions = warden.completions(game.camp, game.selected, game.draft, most_completions)

fn offer(name: Str) {
  game.write(name)
  Window.focus("pitch")
}

fn ask_warden() {
  if warden.hint(game.camp, game.selected) is some(name) {
    offer(name)
  } else {
    camper = campers.name(game.selected)
    toasts.show(
      "The warden can't see a name for {camper}'s tent that would end in a quiet night. {what_to_try()}"
    )
  }
}

fn what_to_try() -> Text {
  if game.camp.tents.any((pitch, _) => pitch != game.selected) {
    return "Try changing another tent."
  }

  // Every built-in site has a way that starts with the first tent. The others needn't.
  if game.site.origin == :built_in { return "Try starting with {campers.name(0)}'s tent." }
  if game.site.par is none { "The map may need other pegs." } else { "There is a way, though." }
}

pub view Ideas() {
  <div class="ideas" role="group" aria-label="Ideas">
    if game.draft.is_empty() {
      <button type="button" class="small" on.click={ask_warden()}>
        <Icon name={icons.lightbulb}/>"Ask the warden"
      </button>
    } else {
      for word in @completions {
        <button type="button" class="small word" on.click={offer(word)}>{word}</button>
      }
    }
  </div>
}
