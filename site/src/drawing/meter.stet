// How fast gas is entering. It hangs beside the pen's line, above the cork's highest reach.
import ../rules/mountain { Mountain }
import ../rules/units { ticks_per_second }

table Level | words: Str       | arrow: Str {
  above     | "above average"  | "M-13 11h26L0-13z"
  level     | "at the average" | "M-12-8h24v5h-24zM-12 3h24v5h-24z"
  below     | "below average"  | "M-13-11h26L0 13z"
}

pub view Meter(mountain: Mountain) {
  live inflow = mountain.inflow()
  live average = mountain.nature.flow
  live level = if @inflow > @average {
    Level.above
  } else if @inflow < @average {
    Level.below
  } else {
    Level.level
  }

  <g id="meter" class="flow-{@level.name}" transform="translate(46 3)">
    <rect class="paper fine" x="-154" width="308" height="68" rx="6"/>
    <text class="figure" x="-16" y="35">{(@inflow * ticks_per_second).with_commas()}</text>
    <text class="unit" x="-10" y="33">"cubic feet a second"</text>
    <path transform="translate(-132 51) scale(0.9)" d={@level.arrow}/>
    <text class="words" x="14" y="59">"entering, {@level.words}"</text>
  </g>
}
