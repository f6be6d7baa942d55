// A loose end's journey as a line, with a bead for each shift and an arc over each full circle.
import ../../src/cards { ShownStop }
import ./beads { Bead }
import ./words

const max_stops = 7
const spacing = 50
const margin = 24
const width = 2 * margin + max_stops * spacing
const line_y = 44

// Every trail ends at the same place, so down a list each shift's beads are in one column.
pub view Trail(stops: [ShownStop]) {
  live first = max(0, stops.size - max_stops)

  fn x_of(index: Int) -> Int {
    max(margin, width - margin - (stops.size - 1 - index) * spacing)
  }

  <svg
    class="trail"
    viewBox="0 0 {width} 78"
    role="img"
    aria-label="Its journey. {words.journey(stops[@first..])}"
  >
    <line class="thread" x1={x_of(0)} y1={line_y} x2={width - margin} y2={line_y}/>
    if @first > 0 {
      <text class="earlier" x={margin} y={line_y + 28}>"+{@first}"</text>
    }
    for index in @first..stops.size {
      stop = stops.get(index) else continue
      if stop.came_full_circle {
        <Arc
          from={x_of(stops[..index].find_last_where(it => it.is_author) else 0)}
          to={x_of(index)}
        />
      }
      <g transform="translate({x_of(index)} {line_y})">
        <Bead stop={stop}/>
        <text class="name" y="28">{words.short_name(stop.shift.worker)}</text>
      </g>
    }
  </svg>
}

view Arc(from: Int, to: Int) {
  <path
    class="arc"
    d="M {from} {line_y - 16} C {from} 0, {to} 0, {to} {line_y - 17} m -5.5 -4.5 l 5.5 4.5 l 3 -6.5"
  />
}
