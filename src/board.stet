// The board is everything that a kitchen display shows.
import ./kitchen { Kitchen }

// A count of lines, and then those lines.
pub fn text(kitchen: Kitchen) -> Text {
  lines = kitchen.waiting.map(dish => "waiting {dish.name}")
  (["lines={lines.size}"] + lines).join("\n")
}
