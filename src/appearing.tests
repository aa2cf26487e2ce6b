import server/scenarios { TestClient }
import ./board
import ./helpers { day, edit_routine, founder, groceries, who_has }
import ./main { play }
import ./routine { RoutinePlan }
import ./routines { coming, with_groceries }

with scenarios

// Gives each need that's under way as in "Groceries 2027-03-12".
pub fn listed(sibling: TestClient) -> List<Text> {
  sibling.send(Server.board.under_way()).under_way
    .map(it => "{it.details.title} {it.details.due else day("0000-01-01")}")
}

// The id of the need that's under way with this date.
pub fn need_for(sibling: TestClient, date: Str) -> Text {
  under_way = sibling.send(Server.board.under_way()).under_way
  copy (under_way.first_where(it => it.details.due == day(date)) else panic("not listed")).id
}

test "a date that's due when its routine is added or edited appears at once" {
  with_groceries((maya, _, theo, id) => {
    expect listed(maya) == []
    _ = theo.send(Server.routines.add(RoutinePlan {
      ..groceries(),
      title: "Pills",
      next: day("2027-03-03"),
    }))

    expect listed(maya) == ["Pills 2027-03-03"]
    pills = need_for(maya, "2027-03-03")
    expect who_has(maya, pills) == "Noor?, Maya?"
    expect maya.send(Server.needs.one(pills)).is_from_routine

    edit_routine(theo, id, (edit typed) => { typed.lead = 10 })
    expect listed(maya) == ["Pills 2027-03-03"]
    edit_routine(theo, id, (edit typed) => { typed.lead = 11 })
    expect listed(maya) == ["Pills 2027-03-03", "Groceries 2027-03-12"]
    expect coming(maya)
      == ["Pills 2027-03-10, appearing 2027-03-07", "Groceries 2027-03-19, appearing 2027-03-08"]
  })
}

test "a long lead can put three dates on the list at once" {
  play(() => {
    maya = founder("Maya")
    _ = maya.send(Server.routines.add(RoutinePlan {
      ..groceries(),
      next: day("2027-03-01"),
      lead: 14,
    }))

    expect listed(maya) == ["Groceries 2027-03-01", "Groceries 2027-03-08", "Groceries 2027-03-15"]
  })
}
