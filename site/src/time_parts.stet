// A loose end's Not before and Due by, as they're shown and typed.
import editing { Draft }
import ../../src/times { Times }
import ./layout { Field }
import ./words

pub view TimesLine(times: Times) {
  if times == (Times {}) { return }
  <p class="times">{words.times(times)}</p>
}

pub view TimeFields(edit times: Draft<Times>) {
  <div class="columns">
    <Field label="Not before" type="datetime-local" value={edit @times.not_before}/>
    <Field label="Due by" type="datetime-local" value={edit @times.due_by}/>
  </div>
}
