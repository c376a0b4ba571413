// Who sleeps on each pitch. A camper's colors are in style.css, under the class `camper-N`.

const names: List<Text> = ["Ada", "Bo", "Cleo", "Dev", "Edie", "Finn"]

pub fn name(pitch: Int) -> Str { names[pitch] }

// As in "Ada, Bo and Cleo".
pub fn in_a_list(who: [Text]) -> Text {
  require not who.is_empty()

  (others, last) = (who[..who.size - 1], who[who.size - 1])
  if others.is_empty() { last } else { "{others.join(", ")} and {last}" }
}
