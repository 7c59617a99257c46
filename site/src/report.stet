// The match report, which names the drivers who gained and those who paid.
import extra/data_table
import ./cohorts { Cohort }
import ./play
import ./score { Outcome }
import ./venue
import ./wording

live rows: List<Cohort> = if play.stage is :playing(go, _) and go.score is some(final) {
  cohorts.group(venue.plan, go, final)
} else {
  []
}

pub view Report() {
  live columns = [
    data_table.column("names", "Drivers", cell_class: "wrap"),
    data_table.column("crew", "Crew"),
    data_table.column("route", "Route", cell_class: "wrap"),
    data_table.column("before", "Before"),
    data_table.column("after", "After"),
    data_table.column("change", "Change each"),
  ]
  live table = data_table.table(@rows, row => row.names, @columns, default_sort: "-change")

  <section class="panel report" aria-label="Match report">
    <h2>"Match report"</h2>
    <data_table.Table table={@table} label="Trips before and after">
      view cell(row, field) {
        match field {
          "before" => "{row.before} min"
          "after" => "{row.after} min"
          "change" => <strong class="change {Outcome.of(row.change).name}">
            "{wording.signed(row.change)} min"
          </strong>
          else => "{@table.cell_text(row, field)}"
        }
      }
    </data_table.Table>
    if @table.page_count > 1 { <data_table.Footer table={@table}/> }
  </section>
}
