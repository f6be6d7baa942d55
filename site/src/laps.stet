// A loose end's journey as rings. Each lap starts at the top, with its author, and runs clockwise.
import ../../src/cards { Journey, ShownStop }
import ./beads { Bead }
import ./words

table Ending  | caption: Str {
  full_circle | "Full circle"
  came_back   | "Came back"
  under_way   | "Under way"
  finished    | "Finished"
  taken_off   | "Taken off"
}

data Lap { key number: Int, stops: List<ShownStop>, ending: Ending }

fn laps_of(journey: Journey) -> List<Lap> {
  var laps = List<Lap>(), stops = List<ShownStop>()
  for entry in journey.entries {
    stop = entry.stop
    if stop.is_author and not stops.is_empty() {
      ending: Ending = if stop.came_full_circle { :full_circle } else { :came_back }
      laps.push(Lap { number: laps.size + 1, stops: replace(edit stops, []), ending })
    }

    stops.push(stop)
  }

  ending: Ending = match journey.card.status {
    :circulating | :raised => :under_way
    :finished => :finished
    :taken_off => :taken_off
  }

  laps.push(Lap { number: laps.size + 1, stops, ending })
  laps
}

const max_laps = 8
const max_named_stops = 10
const radius = 58.0
const full_turn = 6.283185307179586

pub view Laps(journey: Journey) {
  live laps = laps_of(journey)

  <div class="laps">
    for lap in @laps if lap.number > @laps.size - max_laps { <Ring lap={lap}/> }
  </div>
}

view Ring(lap: Lap) {
  live count = lap.stops.size
  live is_whole = lap.ending is :full_circle | :came_back

  // A lap that hasn't come back leaves a gap before its author.
  live places = F64(if @is_whole { @count } else { @count + 1 })
  live percent_run = if @is_whole { 100.0 } else { 100.0 * F64(@count - 1) / @places }
  live bead_scale = min(1.15, 16.0 / @places)

  <svg
    class="ring ring-{lap.ending.name}"
    viewBox="-125 -95 250 190"
    role="img"
    aria-label="Lap {lap.number}, {lap.ending.caption.lower_ascii()}. {words.journey(lap.stops)}"
  >
    <circle class="track" r={radius}/>
    <circle
      class="run"
      r={radius}
      pathLength="100"
      stroke-dasharray="{@percent_run.to_fixed(1)} 100"
      transform="rotate(-90)"
    />
    <text class="number" y="-8">"Lap {lap.number}"</text>
    <text class="caption" y="11">{lap.ending.caption}</text>
    for i, stop in lap.stops key i {
      angle = full_turn * F64(i) / @places
      (x, y) = (angle.sin(), -angle.cos())
      <g
        class="place"
        transform="translate({(x * radius).to_fixed(0)} {(y * radius).to_fixed(0)}) scale({@bead_scale})"
      >
        // The top bead is also where the lap ends, so its color shows how this one did.
        <Bead stop={stop} closes_circle={i == 0 and lap.ending is :full_circle}/>
      </g>
      if i == 0 or @count <= max_named_stops {
        <text class="name" x={x * (radius + 38.0)} y={y * (radius + 25.0) + 4.0}>
          {words.short_name(stop.shift.worker)}
        </text>
      }
    }
  </svg>
}
