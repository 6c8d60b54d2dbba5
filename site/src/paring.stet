// The controls for the knife.
import math { pi }
import ./bench
import ./easel
import ./punching
import ./spiral { stalk_to_base, steps_per_turn, thinnest }
import ./studio

const apple_radius_cm = F64(stalk_to_base) / pi / 100.0

pub view Paring() {
  live turns = studio.peel.ribbon.last_rib() / F64(steps_per_turn) - 1.0
  live length = studio.peel.flat.length() * apple_radius_cm

  <section class="paring">
    <h2>"Pare it in one ribbon"</h2>
    <div class="slider">
      <label for="width">"Width"</label>
      <input
        id="width"
        type="range"
        min={thinnest}
        max={studio.peel.widest()}
        aria-valuetext={millimetres(studio.width)}
        aria-describedby={if studio.is_pared { "width-remark" } else { none }}
        disabled={studio.is_pared}
        value={Int(studio.width)}
        on.input={studio.hold_knife(value, bench.is_paring)}
      />
      <span class="width">{millimetres(studio.width)}</span>
    </div>
    if studio.is_pared {
      <small id="width-remark">
        "This apple is pared. Pare afresh lets you choose another width."
      </small>
    }
    <small class="measures">
      "Your words allow {millimetres(studio.peel.widest())} at most. "
      "The whole peel is {@length.to_fixed(0)} cm long, and goes {@turns.to_fixed(1)} times round."
    </small>
    <div class="row">
      <button class="primary" disabled={studio.is_pared} on.click={pare_or_pause()}>
        if bench.is_paring { "Pause" } else { "Pare" }
      </button>
      <button disabled={studio.is_whole} on.click={wind_or_unwind()}>
        if bench.is_wound { "Lay it flat" } else { "Wind it back" }
      </button>
      <button class="ghost" disabled={studio.is_whole} on.click={pare_afresh()}>
        "Pare afresh"
      </button>
    </div>
  </section>
}

fn pare_or_pause() {
  easel.show(:apple)
  if bench.is_paring { bench.stop_paring() } else { bench.start_paring() }
}

fn wind_or_unwind() {
  easel.show(:apple)
  if bench.is_wound { bench.unwind() } else { bench.wind_back() }
}

fn pare_afresh() {
  easel.show(:apple)
  punching.take_up(:knife)
  bench.pare_again()
}

fn millimetres(width: Int) -> Text { "{width / 10}.{width % 10} mm" }
