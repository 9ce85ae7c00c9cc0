// A picture of the platform at work. Each well's riser comes up from its card, through its valve,
// and goes to the separator, either directly or by way of the test tank.
import ../rules/fluids { Fluid }
import ../rules/wells { Well }
import ../session
import ./chart
import ./scenery { Backdrop }

// The heights of the two pipes that run along the deck, and where they rise to their vessels.
const header_y = 139
const test_line_y = 128
const tank_x = 325
const separator_x = 520

// A strand is one unit wide for this much flow.
const flow_per_width = 110.0

fn riser_x(well: Well) -> Int { 65 + Int(well) * 130 }

fn is_over_limit(fluid: Fluid) -> Bool {
  limit = session.metered_limits.for_fluid(fluid) else return false
  session.desk.meters.measured.amount(fluid) > limit
}

pub view Platform() {
  <svg
    class="platform"
    class.running={session.is_running}
    viewBox="0 0 1040 250"
    role="img"
    aria-label="The platform, with eight wells that flow to one separator"
  >
    <Backdrop/>
    <path
      class="pipe idle"
      d="M 79 {test_line_y} H 989 M {tank_x} {test_line_y} V 104 M {tank_x} 72 H 460"
    />
    <path class="pipe" d="M 65 {header_y} H 975 M {separator_x} {header_y} V 104"/>
    for well in Well.all { <Riser well={well}/> }
    <Outlets/>
    <Tank/>
    <Separator/>
    <Flare/>
  </svg>
}

// The three strands are as wide as the well's estimated flow of each fluid.
view Riser(well: Well) {
  live opening = session.desk.manifold.opening(well)
  live potential = session.desk.estimates[Int(well)].potential
  live x = riser_x(well)

  <g id="riser-{well.name}" class.shut={@opening == 0}>
    <rect class="casing" x={@x - 15} y="168" width="30" height="82"/>
    for fluid in Fluid.all {
      flow = F64(@potential.amount(fluid) * @opening) / 100.0
      <path
        class="strand {fluid.name}"
        d="M {@x - 9 + Int(fluid) * 9} 250 V 168"
        stroke-width={min(flow / flow_per_width, 8.5).round_to(1)}
      />
    }
    if session.desk.manifold.is_testing(well) {
      <path class="route" d="M {@x} 153 h 14 V {test_line_y} H {tank_x} V 72 H 460"/>
    } else if @opening > 0 {
      <path class="pipe" d="M {@x} 153 V {header_y}"/>
    }

    // As on a real valve, the handle lies along the pipe when it's open, and across it when shut.
    <circle class="valve" cx={@x} cy="155" r="9"/>
    <path class="handle" d="M {@x - 6} 155 h 12" transform="rotate({@opening * -9 / 10} {@x} 155)"/>
  </g>
}

view Tank() {
  live test = session.desk.manifold.test
  live level =
    @test.map(it => chart.percent(session.hour - it.started, it.well.settling_hours)) else 0.0

  <g class="tank" class.busy={@test is not none}>
    <clipPath id="tank-inside">
      <rect x={tank_x - 20} y="45" width="40" height="64" rx="13"/>
    </clipPath>
    <rect class="vessel" x={tank_x - 23} y="42" width="46" height="70" rx="16"/>
    <rect
      class="level"
      clip-path="url(#tank-inside)"
      x={tank_x - 20}
      y={109.0 - @level * 0.64}
      width="40"
      height="64"
    />
    <text x={tank_x} y="32">
      if @test is some(test) { "Testing {test.well.label}" } else { "Test tank: empty" }
    </text>
  </g>
}

// The oil floats on the water, and the two share the liquid's depth as the meters found them.
view Separator() {
  live measured = session.desk.meters.measured
  live water_depth = chart.percent(@measured.water, @measured.oil + @measured.water) * 0.34

  <clipPath id="separator-inside"><rect x="459" y="57" width="202" height="52" rx="26"/></clipPath>
  <rect class="vessel" x="456" y="54" width="208" height="58" rx="29"/>
  if @measured.oil + @measured.water > 0 {
    <g class="layers" clip-path="url(#separator-inside)">
      <rect class="gas" x="459" y="57" width="202" height="18"/>
      <rect class="oil" x="459" y="75" width="202" height={34.0 - @water_depth}/>
      <rect class="water" x="459" y={109.0 - @water_depth} width="202" height={@water_depth}/>
    </g>
  }
  <text x="560" y="44">"Separator"</text>
}

table outlet(fluid: Fluid) -> (Int, Str) {
  :gas   => (62, "Gas compressor")
  :oil   => (83, "Oil export")
  :water => (104, "Water treatment")
}

view Outlets() {
  for fluid in Fluid.all {
    (y, name) = outlet(fluid)
    <g class="outlet {fluid.name}" class.over={is_over_limit(fluid)}>
      <path class="pipe idle" d="M 640 {y} H 750"/>
      if session.desk.meters.measured.amount(fluid) > 0 {
        <path class="strand" d="M 640 {y} H 750" stroke-width="3.5"/>
      }
      <rect x="750" y={y - 9} width="150" height="18" rx="4"/>
      <text x="825" y={y + 4}>
        if is_over_limit(fluid) { "{name}: overload" } else { {name} }
      </text>
    </g>
  }
}

// Only a pilot light burns, until there's more gas than the compressor can take.
view Flare() {
  <g class="flare" class.roaring={is_over_limit(:gas)}>
    <circle cy="-8" r="24" fill="url(#glow)"/>
    <path class="flame" d="M 0 0 C -7 -4 -4 -11 3 -19 C 2 -12 9 -5 0 0 Z"/>
  </g>
}
