import server/scenarios { anonymous, kill, start }
import ./helpers { asking, founder, furnace, refusal, three_siblings }
import ./main { play }

with scenarios

const gone = "That need is no longer on the list."

test "any sibling adds a need, edits it and calls it off" {
  play(() => {
    (maya, noor, theo) = three_siblings()
    id = noor.send(Server.needs.add(furnace()))
    boiler = Plan { ..furnace(), title: "Boiler" }
    _ = maya.send(Server.needs.revise(id, Edit.of(furnace(), boiler)))
    expect theo.send(Server.needs.plan(id)) == boiler
    theo.send(Server.needs.call_off(id, Seen.of(boiler)))
    expect refusal(noor, Server.needs.plan(id)) == gone
  })
}

test "a screen that's behind can't overwrite an edit, or call off what it hasn't seen" {
  play(() => {
    (maya, noor, _) = three_siblings()
    id = noor.send(Server.needs.add(furnace()))
    _ = maya.send(Server.needs.revise(id, Edit.of(furnace(), Plan {
      ..furnace(),
      title: "Boiler",
    })))

    stale = Edit.of(furnace(), Plan { ..furnace(), title: "Heater" })
    expect noor.send(Server.needs.revise(id, stale)) fails e and e.code == "changed_elsewhere"
    expect noor.send(Server.needs.call_off(id, Seen.of(furnace()))) fails e
      and e.code == "changed_elsewhere"
  })
}

test "nobody outside the family reads or changes a need" {
  play(() => {
    maya = founder("Maya")
    id = maya.send(Server.needs.add(furnace()))
    outsider = [anonymous(), asking(maya, "Sam").0, founder("Zed")][each(0..3)]
    expect outsider.send(Server.needs.plan(id)) fails _
    expect outsider.send(Server.needs.revise(id, Edit.of(furnace(), furnace()))) fails _
    expect outsider.send(Server.needs.call_off(id, Seen.of(furnace()))) fails _
  })
}

test "a need is added once, even if it's sent again after the server is killed" {
  play(() => {
    same_call = founder("Maya").with_header("idempotency-key", "k1")
    id = same_call.send(Server.needs.add(furnace()))
    kill()
    start([])
    expect same_call.send(Server.needs.add(furnace())) == id
  })
}

test "a family has up to fifty needs under way" {
  play(() => {
    maya = founder("Maya")
    for _ in 0..50 { _ = maya.send(Server.needs.add(furnace())) }
    expect refusal(maya, Server.needs.add(furnace())).contains("already 50 needs")
  })
}
