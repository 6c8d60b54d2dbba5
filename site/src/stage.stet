// The picture of the table, with the apple and its peel.
import ./apple { Apple, Knife }
import ./bench
import ./hand
import ./peel { Trial }
import ./pose { Pose, settled, stage_size }
import ./punching
import ./ribbon { Spot }
import ./scene { Stretch, holes_of, in_air, stretch }
import ./studio

pub view Stage() {
  live paper = studio.design.variety
  live plan =
    stretch(studio.peel, Pose(studio.peel, 0.0), :plan, 0.0, studio.peel.ribbon.last_rib())

  <svg
    class="stage with-{punching.tool.name}"
    viewBox="0 0 {stage_size.x} {stage_size.y}"
    role="application"
    tabindex="0"
    aria-label="An apple whose peel says: {studio.spelling.words()}"
    aria-describedby="hint"
    on.pointerdown={hand.press(event)}
    on.pointermove={hand.move(event)}
    on.pointerup={hand.release(event)}
    on.pointercancel={hand.let_go()}
    on.pointerleave={hand.look_away()}
    on.blur={hand.look_away()}
    on.keydown.enter={hand.use_tool()}
    on.keydown={hand.hear_arrow(event)}
  >
    <linearGradient
      id="peel-skin"
      gradientUnits="userSpaceOnUse"
      x2={stage_size.x}
      y2={stage_size.y}
    >
      <stop offset="0.1" stop-color={@paper.blush}/>
      <stop offset="0.5" stop-color={@paper.skin}/>
      <stop offset="0.95" stop-color={@paper.deep}/>
    </linearGradient>
    if bench.off < settled {
      <g class="plan"><Paper stretch={@plan}/></g>
    }
    <Apple/>
    <g class="raised"><Knife/></g>
    <g class="landed">
      <Paper stretch={stretch(studio.peel, bench.pose, :table, 0.0, bench.pose.landed)}/>
    </g>
    <g class="hanging raised">
      for i, part in in_air(studio.peel, bench.pose) key i { <Paper stretch={part}/> }
    </g>
    if hand.trial is some(trial) { <Preview trial={trial}/> }
    if hand.aim is some(spot) { <Twins spot={spot}/> }
  </svg>
}

// Rings one spot on the ribbon and on the apple, and runs a thread between the two.
view Twins(spot: Spot) {
  live on_ribbon = bench.pose.at(studio.peel, bench.pose.surface_beside(spot.rib), spot)
  live on_apple = bench.pose.at(studio.peel, :apple, spot)

  <g class="twins">
    <circle class="on-ribbon" cx={@on_ribbon.x} cy={@on_ribbon.y} r="70"/>
    if bench.pose.globe.facing(studio.peel.ribbon.place_of(spot)) > 0.0 {
      <line x1={@on_ribbon.x} y1={@on_ribbon.y} x2={@on_apple.x} y2={@on_apple.y}/>
      <circle class="on-apple" cx={@on_apple.x} cy={@on_apple.y} r="70"/>
    }
  </g>
}

pub view Paper(stretch: Stretch) {
  <path class="paper" class.back={stretch.shows_back} d={stretch.outline}/>
  <path class="holes" d={stretch.holes}/>
}

// Shows where a cutout would go, on the ribbon and on the apple.
view Preview(trial: Trial) {
  live beside = bench.pose.surface_beside(trial.snip.to)

  <g class="preview" class.refused={trial.refusal is not none}>
    <path d={holes_of(trial.snip, studio.peel, bench.pose, @beside)}/>
    if bench.pose.globe.facing(trial.cutout.place) > 0.0 {
      <path d={holes_of(trial.snip, studio.peel, bench.pose, :apple)}/>
    }
  </g>
}
