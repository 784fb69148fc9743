// The dialog in which she chooses the shade that each glaze is shown in.
import icons { Icon }
import ../rules/piece { Glaze }
import ../rules/shades { Shade, usual_shade }
import ../state/glazes
import ./leaf_dialog { LeafDialog }

pub view GlazesDialog(on.close) {
  var picked = Glaze.ivory

  live shown = glazes.palette.shade(@picked)
  live usual = usual_shade(@picked)

  <LeafDialog class="glazes" title="Glazes" on.close={on.close()}>
    view actions() {
      <button class="small" on.click={glazes.restore_usual()}>"The usual glazes"</button>
    }
    if glazes.is_unreadable {
      <p class="alert warning" role="alert">
        "Your saved glazes couldn't be read, so these are the usual ones."
      </p>
    }
    <fieldset class="seven">
      <legend>"Pick one of the seven"</legend>
      for glaze in Glaze.all {
        <ShadeButton
          shade={glazes.palette.shade(glaze)}
          aria-pressed={glaze == @picked}
          autofocus={glaze == @picked}
          on.click={@picked = glaze}
        />
      }
    </fieldset>
    <fieldset class="shelf">
      <legend>
        "Replace {@shown.name}"
        if @shown != @usual { " (usually {@usual.name})" }
        " with"
      </legend>
      for shade in Shade.all {
        is_taken = shade != @shown and glazes.palette.glaze_in(shade) is not none
        <ShadeButton
          shade={shade}
          is_taken={is_taken}
          aria-pressed={shade == @shown}
          aria-describedby={if is_taken { "trade" } else { none }}
          on.click={glazes.choose(@picked, shade)}
        />
      }
    </fieldset>
    <p id="trade" class="muted">
      <Icon name={icons.arrow_left_right}/>
      "In use. Choose it, and the two trade places."
    </p>
  </LeafDialog>
}

view ShadeButton(shade: Shade, is_taken: Bool = false, ...button) {
  <button class="plain shade" ...>
    <svg class="tile" viewBox="0 0 1 1" preserveAspectRatio="none" aria-hidden="true">
      <rect width="1" height="1" fill={shade.color}/>
    </svg>
    if is_taken {
      <span class="taken"><Icon name={icons.arrow_left_right}/></span>
    }
    {shade.name}
  </button>
}
