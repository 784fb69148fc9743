// The shades that she has chosen. They're kept apart from her work, so neither can change the
// other.
import storage
import ../rules/shades { Palette }

live saved = storage.slot("zellige.glazes", Palette())

pub live palette = @saved.value
