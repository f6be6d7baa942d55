// The bead that stands for one shift in a drawing. Its mark has a shape as well as a color.
import ../../src/cards { ShownStop }
import ../../src/loose_end { Mark }
import ./words

// It's centered on the origin. Its tip is about `stop`, wherever a drawing has a circle close.
pub view Bead(stop: ShownStop, closes_circle: Bool) {
  <g class="stop" data-tip="{words.shift_name(stop.shift.started)}. {words.journey([stop])}">
    if stop.is_author {
      <circle class="author" class.returned={closes_circle} r="14"/>
    }
    <Face mark={stop.mark}/>
    if stop.is_excused { <g transform="translate(10 -10) scale(.6)"><ClockFace/></g> }
  </g>
}

view ClockFace() {
  <g class="excused"><circle r="10"/><path d="M 0 -5.5 v 5.5 h 4.5"/></g>
}

view Face(mark: Mark?) {
  match mark {
    some(:finished) => <g class="finished"><circle r="10"/><path d="M -4.5 0 l 3 3.5 l 6 -7"/></g>
    some(:worked_on) => <g class="worked_on">
      <circle r="10"/><path d="M -5 0 h 10 m -4 -4 l 4 4 l -4 4"/>
    </g>
    some(:untouched) => <g class="untouched"><circle r="10"/><path d="M -4 0 h 8"/></g>
    none => <g class="unmarked"><circle r="10"/></g>
  }
}

pub view Legend() {
  <ul class="legend" aria-label="What the drawings mean">
    for mark in Mark.all {
      <Sample label={words.mark_name(mark)}><Face mark={mark}/></Sample>
    }
    <Sample label={words.mark_name(none)}><Face mark={none}/></Sample>
    <Sample label="Excused"><ClockFace/></Sample>
    <Sample label="Its author"><circle class="author" r="11"/></Sample>
    <Sample label="Came full circle"><circle class="author returned" r="11"/></Sample>
  </ul>
}

view Sample(label: Str, children: view()) {
  <li><svg viewBox="-13 -13 26 26" aria-hidden="true">children()</svg>{label}</li>
}
