// A loose end's journey as a line, with a bead for each shift and an arc over each full circle.
import ../../share/trails { trail_length }
import ../../src/cards { ShownStop }
import ./beads { Bead }
import ./words

const spacing = 50
const margin = 24
const width = 2 * margin + trail_length * spacing
const line_y = 44

// Every trail ends at the same place, so down a list each shift's beads are in one column.
pub view Trail(stops: [ShownStop], hands: Int) {
  live left_out = hands - stops.size

  fn x_of(index: Int) -> Int { width - margin - (stops.size - 1 - index) * spacing }

  // One place at the margin stands for all the shifts that are left out.
  live start = if @left_out > 0 { margin } else { x_of(0) }

  <svg
    class="trail"
    viewBox="0 0 {width} 78"
    role="img"
    aria-label="Its journey. {words.journey(stops)}"
  >
    <line class="thread" x1={@start} y1={line_y} x2={width - margin} y2={line_y}/>
    if @left_out > 0 {
      <text class="earlier" x={margin} y={line_y + 28}>"+{@left_out}"</text>
    }
    for index, stop in stops key stop.shift.number {
      if stop.came_full_circle {
        began = stops[..index].find_last_where(it => it.is_author)
        <Arc from={if began is some(at) { x_of(at) } else { @start }} to={x_of(index)}/>
      }
      <g transform="translate({x_of(index)} {line_y})">
        <Bead stop={stop} closes_circle={stop.came_full_circle}/>
        <text class="name" y="28">{words.short_name(stop.shift.worker)}</text>
      </g>
    }
  </svg>
}

view Arc(from: Int, to: Int) {
  <path
    class="arc"
    d="M {from} {line_y - 16} C {from} 0, {to} 0, {to} {line_y - 17} m -5.5 -4.5 l 5.5 4.5 l 3 -6.5"
  />
}
