// The shades that she has chosen. They're saved apart from her work, which they never change.
import storage
import ../rules/piece { Glaze }
import ../rules/shades { Palette, Shade }

live saved = storage.slot("zellige.glazes", Palette())

pub live palette = @saved.value
pub live is_unreadable = @saved.is_unreadable

pub fn choose(glaze: Glaze, shade: Shade) { @saved.change(it => it.choose(glaze, shade)) }

pub fn restore_usual() { @saved.change(it => it.restore_usual()) }
