// The pictures of the apple and the knife.
import ./bench
import ./globe { middle, radius }
import ./point { Point, path }
import ./ribbon { Place, Spot }
import ./scene { guideline, on_apple }
import ./stage { Paper }
import ./studio

const rim = path(globe.rim())
const stalk = Place { round: 0.0, down: 0.0 }
const knife_rest = Point(900.0, 7550.0)

pub view Apple() {
  live paper = studio.design.variety
  live uncut = max(bench.pose.knife, studio.cut_rib)
  live is_stalk_in_front = bench.pose.globe.facing(stalk) > 0.0

  <radialGradient
    id="apple-skin"
    gradientUnits="userSpaceOnUse"
    cx={middle.x - 0.45 * radius}
    cy={middle.y - 0.5 * radius}
    r={1.65 * radius}
  >
    for stop in @paper.gradient().stops key stop.offset {
      <stop offset={stop.offset} stop-color={stop.color}/>
    }
  </radialGradient>
  <radialGradient id="apple-light" cx="0.36" cy="0.3" r="0.75">
    <stop offset="0" stop-color="#fff" stop-opacity="0.16"/>
    <stop offset="0.45" stop-color="#d9a441" stop-opacity="0"/>
    <stop offset="1" stop-color="#4a1c08" stop-opacity="0.36"/>
  </radialGradient>
  <radialGradient id="apple-shadow">
    <stop offset="0.25" stop-color="#46230a" stop-opacity="0.34"/>
    <stop offset="1" stop-color="#46230a" stop-opacity="0"/>
  </radialGradient>

  <g class="apple">
    <ellipse
      cx={middle.x + 0.2 * radius}
      cy={middle.y + 0.92 * radius}
      rx={1.15 * radius}
      ry={0.27 * radius}
      fill="url(#apple-shadow)"
    />
    if not @is_stalk_in_front { <Stalk/> }
    <path class="flesh" d={rim}/>
    <g class="bare"><Paper stretch={on_apple(studio.peel, bench.pose, 0.0, bench.pose.knife)}/></g>
    <g class="skin wound">
      <Paper stretch={on_apple(studio.peel, bench.pose, bench.pose.knife, @uncut)}/>
    </g>
    <g class="skin uncut">
      rest = on_apple(studio.peel, bench.pose, @uncut, studio.peel.ribbon.last_rib())
      <Paper stretch={rest}/>
      <path class="guideline" d={guideline(studio.peel, bench.pose, @uncut)}/>
    </g>
    <path class="glaze" d={rim} fill="url(#apple-light)"/>
    if @is_stalk_in_front { <Stalk/> }
  </g>
}

view Stalk() {
  live foot = bench.pose.globe.at(stalk)
  live well = max(bench.pose.globe.facing(stalk), 0.0)

  <g transform="translate({@foot.x} {@foot.y}) scale(10)">
    <ellipse rx="44" ry={44.0 * @well} fill="url(#apple-shadow)"/>
    <path d="M-4 2Q-7-26 5-50L16-46Q3-24 4 2Q0 5-4 2Z" fill="#68432a"/>
    <path d="M5-26Q26-72 92-58Q50-48 5-26Z" fill="#6f9443"/>
    <path d="M5-26Q50-49 92-58Q66-8 5-26Z" fill="#4b7636"/>
  </g>
}

// Its point is on the cut while there's peel to lift, and otherwise it lies on the table.
pub view Knife() {
  live is_in_use = not studio.is_pared and not bench.is_wound
  live cut = bench.pose.at(studio.peel, :apple, Spot { rib: bench.pose.knife, across: 1.0 })
  live tip = if @is_in_use { @cut } else { knife_rest }
  live slant = if @is_in_use { 30.0 } else { -9.0 }

  <g class="knife" style.transform="translate({@tip.x}px, {@tip.y}px) rotate({@slant}deg)">
    <g transform="scale(10)">
      <path d="M0 0Q50-20 132-19V15Q52 21 0 0Z" fill="#b4bbc0"/>
      <path d="M0 0Q54 11 132 7V15Q52 21 0 0Z" fill="#eef1f2"/>
      <path d="M138-20H246Q268-19 268 1Q267 22 246 19Q196 8 138 14Z" fill="#7a4b2b"/>
      <path d="M138-20H246Q262-19 266-9Q200-14 138-11Z" fill="#96623b"/>
      <rect x="129" y="-21" width="11" height="37" rx="3" fill="#d3a94e"/>
      <circle cx="172" cy="-3" r="3.5" fill="#ecd28f"/>
      <circle cx="234" cy="-1" r="3.5" fill="#ecd28f"/>
    </g>
  </g>
}
