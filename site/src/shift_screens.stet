// The log of past shifts, and one shift's list as it was accepted.
import extra/data_table { Query }
import ../../src/shift_log { Line }
import ./layout { Shell }
import ./marks { MarkBadge }
import ./shift_message { Message }
import ./time_parts { TimesLine }
import ./words

view ShiftLogScreen(edit page: Int = 1, edit page_size: Int = 25) at "/shifts" in Shell {
  live query = Query { page: @page, page_size: @page_size }

  // This can't use `query`. It's run before the view is drawn, when there are only the parameters.
  live found = await Server.shift_log.list(Query { page: @page, page_size: @page_size })
  live table = data_table.table(
    @found.rows,
    row => "{row.number}",
    columns(),
    @query,
    server_total: @found.total,
    is_loading: @found.query != @query,
    on.query: (@page, @page_size) = (value.page, value.page_size),
  )

  <title>"Past shifts"</title>
  <header>
    <hgroup>
      <h1>"Past shifts"</h1><p>"Who had the desk, what they did, and who took it from them."</p>
    </hgroup>
  </header>
  <data_table.Table table={@table} label="Past shifts" empty="No shift has been handed over yet.">
    view cell(row, field) {
      match field {
        "started" => <a class="row-link" href="/shifts/{row.number}">
          {words.shift_name(row.started)}
        </a>
        "worker" => <span class="row">
          {row.worker}
          if row.stepped_in is some(supervisor) {
            <span class="badge warning">"{supervisor} stepped in"</span>
          }
        </span>
        else => "{@table.cell_text(row, field)}"
      }
    }
  </data_table.Table>
  <data_table.Footer table={@table}/>
}

fn columns() -> List<data_table.Column> {
  [
    data_table.column("started", "Shift", sortable: false),
    data_table.column("worker", "Worker", sortable: false),
    data_table.column("accepted_by", "Accepted by", sortable: false),
    data_table.column("ended", "Accepted at", sortable: false),
    data_table.column("finished", "Finished", sortable: false),
    data_table.column("worked_on", "Worked on", sortable: false),
    data_table.column("untouched", "Untouched", sortable: false),
  ]
}

view PastShiftScreen(number: Int) at "/shifts/{number}" in Shell {
  live past = await Server.shift_log.one(number)
  live shift = @past.summary
  live people = words.people_of(@past)
  live heading = "{@shift.worker}'s {words.shift_name(@shift.started)}"

  <title>"{@heading}"</title>
  <header>
    <hgroup>
      <h1>{@heading}</h1>
      if @people.worker != @shift.worker { <p>{@people.worker}</p> }
      <p>
        "From {words.when(@shift.started)} until {@people.accepted_by} accepted the list on {words.when(@shift.ended)}."
      </p>
    </hgroup>
  </header>
  if @people.stepped_in is some(supervisor) {
    <p class="alert warning">"{supervisor} stepped in, and offered the list as it stood."</p>
  }
  <Message from={@shift.worker} text={@past.message}/>
  if @past.lines.is_empty() { <p class="empty">"The desk was clear."</p> }
  <ul class="list">
    for line in @past.lines { <PastLine line={line}/> }
  </ul>
}

view PastLine(line: Line) {
  <li>
    <div class="written">
      <a href="/loose-ends/{line.number}">{line.title}</a>
      <TimesLine times={line.times}/>
      if not line.note.is_blank() { <small>{line.note}</small> }
    </div>
    if line.was_late { <span class="badge danger">"Late"</span> }
    <MarkBadge mark={line.mark}/>
  </li>
}
