// Each farm's name. It depends on nothing but the field's number, so it never changes.

// The two lists' sizes share no factor, so going round both at once makes every pair before it
// repeats one, and neighbors sound unalike.
const beginnings: List<Text> = [
  "Ash", "Bram", "Clay", "Dun", "Elm", "Fox", "Green", "Hazel", "Ivy", "King", "Lark", "Moss",
  "Nether", "Oak", "Pen", "Rush", "Stone", "Thorn", "Up", "Wren", "Yew", "Hart", "Crow",
]

const endings: List<Text> = [
  "by", "croft", "dale", "ford", "gate", "holt", "ley", "mead", "stead", "ton", "well", "wick",
  "combe", "bank", "hurst", "acre", "brook", "fold", "ridge",
]

pub fn of_farm(field: Size) -> Text {
  name = "{beginnings[field % beginnings.size]}{endings[field % endings.size]}"
  round = field / (beginnings.size * endings.size)
  if round == 0 { name } else { "{name} {round + 1}" }
}
