// Everyone's totals, and the working behind each suggestion.
import fields
import locale
import extra/data_table
import widgets/dialog
import ../../src/balance { Standing, Turn }
import ../../src/families
import ./layout { InFamily }
import ./loads { LoadBars }
import ./wording { Terms, span }

view BalanceScreen() at "/balance" in InFamily {
  live loads = await Server.balance.loads()
  live turns = await Server.balance.turns()
  live roster = await Server.families.roster()

  <title>"Balance"</title>
  <header>
    <hgroup>
      <h1>"Who's carrying what"</h1>
      <p>"An hour on the phone counts the same as an hour at the house."</p>
      if @roster.tally_began is some(began) {
        <p>"Finished work counts from {locale.moment_date(began)}."</p>
      }
    </hgroup>
    if @roster.may_organize { <TallyButtons is_fresh={@roster.tally_began is not none}/> }
  </header>
  <div class="card stack"><LoadBars loads={@loads}/></div>
  <section>
    <hgroup>
      <h2>"How the steps were shared out"</h2>
      <p>
        "In-person steps go first, and only to those nearby. Then each remote step goes to the lowest running total. Each row has the totals from just before its turn."
      </p>
    </hgroup>
    <TurnTable turns={@turns} names={@loads.map(load => load.person.name)}/>
  </section>
}

view TallyButtons(is_fresh: Bool) {
  fn start_fresh() {
    detail = "Work that's already finished will stop counting. Accepted steps still count."
    if await dialog.confirm("Start a fresh tally?", detail: detail, accept: "Start afresh") {
      await Server.balance.start_fresh_tally()
    }
  }

  <div class="row">
    if is_fresh {
      <button class="ghost" on.click={await Server.balance.count_everything()}>
        "Count everything"
      </button>
    }
    <button on.click={await start_fresh()}>"Start a fresh tally"</button>
  </div>
}

// A turn's place in the round. The table's cells are drawn from the turn itself.
data Row { at: Int }

Row is fields.Fields

// Each turn has a standing for each of `names`, in the same order.
view TurnTable(turns: [Turn], names: [Text]) {
  live rows = List.filled_by(turns.size, at => Row { at })
  live columns = [
    data_table.column("step", "Step", width: 380, cell_class: "wrap", has_data: false),
  ] + total_columns(names)
  live table = data_table.table(@rows, row => "{row.at}", @columns, is_paged: false)

  <data_table.Table
    class="turns"
    table={@table}
    label="Suggestions, in order"
    empty="No steps are waiting to be accepted."
  >
    view cell(row, field) {
      if turns.get(row.at) is some(turn) { <TurnCell turn={turn} field={field}/> }
    }
  </data_table.Table>
}

// Each one's field is its sibling's position.
fn total_columns(names: [Text]) -> List<data_table.Column> {
  List.filled_by(
    names.size,
    i => data_table.column("{i}", names[i], width: 176, numeric: true, has_data: false),
  )
}

view TurnCell(turn: Turn, field: Str) {
  if field.to_int() is some(i) {
    if turn.standings.get(i) is some(standing) { <StandingCell turn={turn} standing={standing}/> }
  } else {
    <span class="step">
      <a href="/needs/{turn.need_id}">{turn.title}</a>
      <small class="row muted">
        <Terms place={turn.place} minutes={turn.minutes}/>{turn.need_title}
      </small>
    </span>
  }
}

view StandingCell(turn: Turn, standing: Standing) {
  outcome = if turn.is_accepted { "accepted" } else { "suggested" }

  match standing.verdict {
    :chosen => <span class="chosen standing">
      <strong>{span(standing.minutes)}</strong><small>" +{span(turn.minutes)} {outcome}"</small>
    </span>
    :in_the_running => <span class="standing">{span(standing.minutes)}</span>
    :too_far => <span class="standing muted">"far away"</span>
    :passed => <span class="standing muted">"passed"</span>
  }
}
