// Who sleeps on each pitch. A camper's colors are in style.css, under the class `camper-N`.

const names: List<Text> = ["Ada", "Bo", "Cleo", "Dev", "Edie", "Finn"]

pub fn name(pitch: Int) -> Str { names[pitch] }
