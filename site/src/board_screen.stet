// Everything that the father needs, what comes round again, and what has been finished.
import icons { Icon }
import locale
import extra/data_table { DataTable }
import widgets/tabs
import ../../src/board { FinishedNeed }
import ../../src/cards { NeedCard }
import ./layout { InFamily }
import ./need_screen { Progress, StepDisc }
import ./routine_list { RoutineList }
import ./wording { FromRoutine, span, status_text }

table Shelf | label: Str {
  under_way | "Under way"
  routines  | "Routines"
  finished  | "Finished"
}

view BoardScreen(edit show: Shelf = :under_way) at "/needs" in InFamily {
  live list = await Server.board.under_way()

  <title>"Needs"</title>
  <header>
    <h1>"What {@list.father} needs"</h1>
    <div class="row">
      <a class="button" href="/routines/new"><Icon name={icons.repeat}/>"Add a routine"</a>
      <a class="button primary" href="/new"><Icon name={icons.plus}/>"Add a need"</a>
    </div>
  </header>
  <tabs.Tabs
    id="shelves"
    aria-label="Needs"
    items={Shelf.all}
    selected={@show}
    on.select={@show = value}
  >
    view label(shelf) { {shelf.label} }
  </tabs.Tabs>
  <tabs.Panel id="shelves">
    match @show {
      :under_way => <UnderWay needs={@list.under_way}/>
      :routines => <RoutineList/>
      :finished => <Finished/>
    }
  </tabs.Panel>
}

view UnderWay(needs: [NeedCard]) {
  if needs.is_empty() {
    <div class="empty">
      <Icon name={icons.list_checks}/>
      <h2>"Nothing is under way"</h2>
      <p>"A repair, an appointment, a pile of forms: add it, and its steps will be shared out."</p>
    </div>
  }
  <ul class="needs">
    for need in needs { <NeedTile need={need}/> }
  </ul>
}

view NeedTile(need: NeedCard) {
  <li class="card stack">
    <div>
      <h2><a href="/needs/{need.id}">{need.details.title}</a></h2>
      <p class="row muted"><Progress need={need}/></p>
    </div>
    <ol>
      for step in need.steps {
        <li class.done={step.status is :done(_, _, _)}>
          <StepDisc step={step}/>
          <div>
            <span>{step.terms.task.title}</span>
            <small class={if step.status is :unclaimed { "warning" } else { "muted" }}>
              {status_text(step.status)}
            </small>
          </div>
        </li>
      }
    </ol>
  </li>
}

view Finished() {
  live rows = Server.board.finished()
  live columns = [
    data_table.column("title", "Need", cell_class: "wrap"),
    data_table.column("helpers", "Who helped"),
    data_table.column("minutes", "Time", searchable: false),
    data_table.column("ended", "Ended", searchable: false),
  ]
  live table = data_table.table(@rows, row => row.id, @columns, default_sort: "-ended")

  if @rows.failure is some(error) {
    <p class="alert danger">{error.message}</p>
    return
  }

  <div class="stack">
    <data_table.Search table={@table} label="Search finished needs"/>
    <data_table.Table table={@table} label="Finished needs" empty="Nothing has been finished yet.">
      view cell(row, field) { <FinishedCell row={row} field={field}/> }
    </data_table.Table>
    <data_table.Footer table={@table}/>
  </div>
}

view FinishedCell(row: FinishedNeed, field: Str) {
  match field {
    "title" => {
      <a class="row-link" href="/needs/{row.id}">{row.title}</a>
      if row.is_called_off { " " <span class="badge">"Called off"</span> }
      if row.is_from_routine { " " <FromRoutine/> }
    }
    "helpers" => "{row.helpers}"
    "minutes" => "{span(row.minutes)}"
    else => "{locale.moment_date(row.ended)}"
  }
}
