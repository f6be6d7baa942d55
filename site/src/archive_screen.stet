// Every loose end, to search and sort. What's asked for is kept in the address.
import extra/data_table { DataTable, FilterOption, Query }
import ../../src/archive
import ../../src/loose_end { Status, Topic }
import ./card_parts { StatusBadge }
import ./layout { Shell }
import ./words

view ArchiveScreen(
  edit search: Text = "",
  edit filter: Text = "",
  edit sort: Text = "",
  edit page: Int = 1,
  edit page_size: Int = 25,
) at "/loose-ends" in Shell {
  live query = Query {
    search: @search,
    filter: @filter,
    sort: @sort,
    page: @page,
    page_size: @page_size,
  }

  // This can't use `query`. It's run before the view is drawn, when there are only the parameters.
  live found = await Server.archive.search(Query {
    search: @search,
    filter: @filter,
    sort: @sort,
    page: @page,
    page_size: @page_size,
  })

  live table = data_table.table(
    @found.rows,
    row => "{row.number}",
    columns(),
    @query,
    default_sort: "-written",
    server_total: @found.total,
    is_loading: @found.query != @query,
    on.query: (@search, @filter, @sort, @page, @page_size) = value.parts(),
  )

  <title>"All loose ends"</title>
  <header>
    <hgroup>
      <h1>"All loose ends"</h1><p>"Search by guest, room or anything that a shift noted."</p>
    </hgroup>
  </header>
  <DataTable table={@table} label="Loose ends" empty="Nothing has been written down yet.">
    view cell(row, field) {
      match field {
        "title" => <a class="row-link" href="/loose-ends/{row.number}">{row.title}</a>
        "topic" => "{words.topic_name(row.topic)}"
        "status" => <StatusBadge status={row.status}/>
        else => "{@table.cell_text(row, field)}"
      }
    }
  </DataTable>
}

fn columns() -> List<data_table.Column> {
  topics = Topic.all.map(it => FilterOption { value: it.name, label: words.topic_name(it) })
  statuses = Status.all.map(it => FilterOption { value: it.name, label: words.status_name(it) })
  [
    data_table.column("title", "Loose end", cell_class: "wrap"),
    data_table.column("room", "Room", sortable: false),
    data_table.column("topic", "Topic", sortable: false, options: topics),
    data_table.column("author", "Author"),
    data_table.column("written", "Written"),
    data_table.column("hands", "Hands"),
    data_table.column("status", "Status", sortable: false, options: statuses),
  ]
}
