// The air and the pressure, and a map of how they choose the next burst.
import ../recital
import ../rules/lungs { Kind, kind_for }
import ../rules/regions { air_end, pressure_end, region_of }

live air = recital.show.lungs.air
live pressure = recital.show.lungs.pressure
live next_kind = kind_for(@air, @pressure)

pub view Gauges() {
  <section class="panel" aria-label="Breath">
    <Gauge name="Air" units={@air} full={lungs.full_air} color="#38aeea"/>
    <Gauge name="Pressure" units={@pressure} full={lungs.full_pressure} color="#ff6259"/>
    <VoiceMap/>
  </section>
}

view Gauge(name: Str, units: Int, full: Int, color: Literal) {
  <p class="reading" aria-hidden="true"><b>{name}</b><span>"{units}"</span></p>
  <div class="gauge" role="meter" aria-label={name} aria-valuemax={full} aria-valuenow={units}>
    <div style.width="{100 * units / full}%" style.background-color={color}></div>
  </div>
}

fn map_x(units: Int) -> Int { 3 * units }
fn map_y(units: Int) -> Int { 2 * (pressure_end - units) }

view VoiceMap() {
  <svg viewBox="-20 -9 332 234" role="img" aria-label="Next burst: {@next_kind.label}">
    for kind in Kind.all { <Patch kind={kind}/> }
    <text class="axis" x={map_x(air_end) / 2} y="215">"more air →"</text>
    <text class="axis" transform="translate(-11 {map_y(0) / 2}) rotate(-90)">
      "more pressure →"
    </text>
    <circle class="marker" cx={map_x(@air) + 1} cy={map_y(@pressure) - 1} r="7"/>
  </svg>
}

view Patch(kind: Kind) {
  live region = region_of(kind)
  live left = map_x(@region.air.0)
  live top = map_y(@region.pressure.1)
  live width = map_x(@region.air.1) - @left
  live height = map_y(@region.pressure.0) - @top
  live turn = if @width < 40 { -90 } else { 0 }

  <g class="patch {kind.name}" class.next={kind == @next_kind}>
    <rect x={@left} y={@top} width={@width} height={@height} rx="6"/>
    <text transform="translate({@left + @width / 2} {@top + @height / 2}) rotate({@turn})">
      {kind.label}
    </text>
  </g>
}
