// Her best pattern from each of the 17 families.
import ../board/drawing { Area }
import ../board/tiles { Tiles }
import ../making/plan { Plan }
import ../making/puzzle
import ../rules/pattern { Pattern }
import ../rules/wallpaper { Wallpaper }
import ../state/workshop

pub view SampleBook() {
  live flawless = workshop.samples.count((_, sample) => sample.is_flawless)

  <p class="muted">
    "You've met {workshop.samples.size} of the {Wallpaper.all.size} families, and read {@flawless} flawlessly."
  </p>
  <ul class="samples">
    for i, family in Wallpaper.all key i {
      <li>
        if workshop.samples.get(family) is some(sample) {
          <Swatch plan={sample.plan} delay={25ms * i} is_flawless={sample.is_flawless}/>
          <p>
            <b>{family.name}</b> if sample.is_flawless { " flawless" } else { " {sample.percent}%" }
          </p>
        } else {
          <div class="swatch blank"></div>
          <p>{family.name}</p>
        }
      </li>
    }
  </ul>
}

// Making a pattern takes a moment, so the swatches take turns and the page stays responsive.
view Swatch(plan: Plan, delay: Duration, is_flawless: Bool) {
  var pattern: Pattern? = none

  task make {
    restart on plan

    await sleep(delay)
    @pattern = puzzle.make(plan).pattern
  }

  <svg class="swatch" class.flawless={is_flawless} viewBox="-220 -220 440 440" aria-hidden="true">
    if @pattern is some(pattern) {
      <Tiles pattern={pattern} area={Area { half_width: 1.1 }}/>
    }
  </svg>
}
