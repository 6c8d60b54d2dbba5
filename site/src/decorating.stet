// The controls for the cutouts.
import icons { Icon }
import ./easel
import ./motifs { Motif, Punch, largest_scale, most_lean, smallest_scale }
import ./point { path }
import ./punching { Tool }
import ./studio

pub view Decorating() {
  // The section takes the focus when the notice's button goes.
  <section class="decorating" tabindex="-1">
    <h2>"Add cutouts"</h2>
    <div class="tools" role="group" aria-label="Tools">
      <button class="plain" aria-pressed={punching.tool == :knife} on.click={take_up(:knife)}>
        <Icon name={icons.slice}/>"Knife"
      </button>
      for motif in Motif.all {
        <button
          class="plain"
          aria-pressed={punching.tool == :punch and punching.punch.motif == motif}
          on.click={choose(motif)}
        >
          <Sample punch={Punch { ..punching.punch, motif }}/>{motif.label}
        </button>
      }
      <button class="plain" aria-pressed={punching.tool == :mend} on.click={take_up(:mend)}>
        <Icon name={icons.bandage}/>"Mend"
      </button>
    </div>
    <div class="dials">
      <label>
        "Size"
        <input
          type="range"
          min={smallest_scale}
          max={largest_scale}
          step="10"
          value={punching.punch.scale}
          on.input={punching.set_scale(value)}
        />
      </label>
      <label>
        "Lean"
        <input
          type="range"
          min={-most_lean}
          max={most_lean}
          step="15"
          value={punching.punch.lean}
          on.input={punching.set_lean(value)}
        />
      </label>
      <button on.click={punching.fill_gaps()}>"Fill the gaps"</button>
    </div>
    <button
      class="ghost small clear"
      disabled={studio.design.cutouts.is_empty()}
      on.click={studio.clear_cutouts()}
    >
      "Clear all cutouts"
    </button>
    <div class="notes" aria-live="polite">
      if studio.peel.set_aside > 0 {
        <p>
          "Set aside until there’s room again: {studio.peel.set_aside.with_noun("cutout", "cutouts")}."
        </p>
        <button class="small" on.click={studio.discard_set_aside()}>"Discard them"</button>
      }
    </div>
  </section>
}

// The tools work on the table, so taking one up goes there.
fn take_up(tool: Tool) {
  easel.show(:apple)
  punching.take_up(tool)
}

fn choose(motif: Motif) {
  easel.show(:apple)
  punching.choose(motif)
}

view Sample(punch: Punch) {
  live shape = punch.shape()

  <svg viewBox="{5 * @shape.width - 360} {5 * @shape.height - 360} 720 720" aria-hidden="true">
    <path
      fill="currentColor"
      d={@shape.holes.map(hole => path(hole.map(point => point.times(10.0)))).join("")}
    />
  </svg>
}
