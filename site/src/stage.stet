// The picture of the table, with the apple and its peel.
import ./apple { Apple, Knife }
import ./bench
import ./scene { Stretch, in_air, stretch }
import ./sheet { height, width }
import ./studio

pub view Stage() {
  live paper = studio.design.variety

  <svg
    class="stage"
    viewBox="0 0 {width} {height}"
    role="img"
    aria-label="An apple whose peel says: {studio.spelling.words()}"
  >
    <linearGradient id="peel-skin" gradientUnits="userSpaceOnUse" x2={width} y2={height}>
      <stop offset="0.1" stop-color={@paper.blush}/>
      <stop offset="0.5" stop-color={@paper.skin}/>
      <stop offset="0.95" stop-color={@paper.deep}/>
    </linearGradient>
    <g class="plan">
      <Paper
        stretch={stretch(
          studio.peel,
          bench.pose,
          :plan,
          bench.pose.landed,
          studio.peel.ribbon.last_rib(),
        )}
      />
    </g>
    <g class="landed">
      <Paper stretch={stretch(studio.peel, bench.pose, :table, 0.0, bench.pose.landed)}/>
    </g>
    <Apple/>
    <Knife/>
    <g class="hanging">
      for i, part in in_air(studio.peel, bench.pose) key i { <Paper stretch={part}/> }
    </g>
  </svg>
}

pub view Paper(stretch: Stretch) {
  <path class="paper" class.back={stretch.shows_back} d={stretch.outline}/>
  <path class="holes" d={stretch.holes}/>
}
