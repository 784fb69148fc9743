// Which of her marks spread to every repeat. All of them at once can bury a pattern.
import ../rules/mark { Mark }
import ./sketch { Tool }

pub table Spread | label: Str {
  mirrors        | "Mirrors"
  glides         | "Glides"
  turns          | "Turns"
  everything     | "All"
}

pub table spread_for(tool: Tool) -> Spread {
  :mirror  => :mirrors
  :glide   => :glides
  :turn(_) => :turns
  :repeat  => :everything
}

pub table spreads(spread: Spread, mark: Mark) -> Bool {
  :mirrors    | :mirror(..) => true
  :glides     | :glide(..)  => true
  :turns      | :turn(..)   => true
  :everything | _           => true
  _           | _           => false
}
