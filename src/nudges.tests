import calls { Edit }
import test_tabs
import server/scenarios { Checkpoint, checkpoint, kill, start, wait }
import ./account { joined }
import ./families
import ./helpers {
  asking, finish_step, founder, furnace, invitation_code, take_step, three_siblings,
}
import ./joining
import ./main { play }
import ./needs
import ./steps { with_furnace }

with scenarios

// Returns the first line of each mail that they've been sent.
fn mail_to(name: Str, since: Checkpoint) -> List<Text> {
  wait(10s)
  since.outgoing_calls("MAIL {name}@example.com").map(call => Text(call.body.lines()[0]))
}

fn quiet_moment() -> Checkpoint {
  wait(10s)
  checkpoint()
}

const can_begin = "One of your steps can begin. Have a look:"

test "a sibling is told of their first suggestion, and not of more until they've answered" {
  play(() => {
    (maya, _, _) = three_siblings()
    since = quiet_moment()
    for _ in 0..2 {
      _ = maya.send(Server.needs.add(furnace()))
      expect mail_to("theo", since) == ["A step has been suggested for you. Have a look:"]
    }

    expect mail_to("maya", since).is_empty()
  })
}

test "a sibling is told when the step before theirs is done, or is removed" {
  with_furnace((maya, noor, theo, id) => {
    take_step(noor, id, 0)
    take_step(theo, id, 1)
    take_step(maya, id, 2)
    since = quiet_moment()
    if each(true, false) {
      finish_step(noor, id, 0, "His PIN is 1234.")
    } else {
      var shorter = furnace()
      _ = shorter.tasks.remove(0)
      _ = noor.send(Server.needs.revise(id, Edit.of(furnace(), shorter)))
    }

    expect mail_to("theo", since) == [can_begin] and mail_to("maya", since).is_empty()
    expect not since.outgoing_calls("MAIL")
      .any(it => it.body.contains("PIN") or it.body.contains("Furnace"))
  })
}

test "the mail is still sent if the server dies just after the step is finished" {
  with_furnace((_, noor, theo, id) => {
    take_step(noor, id, 0)
    take_step(theo, id, 1)
    since = quiet_moment()
    finish_step(noor, id, 0)
    kill()
    start([])
    expect mail_to("theo", since).has(can_begin)
  })
}

test "the organizer is told when someone asks to join" {
  with_furnace((maya, _, _, _) => {
    since = quiet_moment()
    _ = asking(maya, "Sam")
    expect mail_to("maya", since) == ["Someone is asking to join your family. Have a look:"]
    expect mail_to("noor", since).is_empty()
  })
}

test "asking to join over and over mails the organizer once a day, and still shows each time" {
  play(() => {
    (maya, _, _) = three_siblings()
    (ivy, zed) = (founder("Ivy"), joined("Zed"))
    ask = Server.joining.ask(invitation_code(maya))
    since = quiet_moment()
    for _ in 0..20 {
      zed.send(ask)
      wait(1s)
      zed.send(Server.joining.withdraw())
    }

    zed.send(Server.joining.ask(invitation_code(ivy)))
    wait(1s)
    kill()
    start([])
    zed.send(ask)
    expect mail_to("maya", since).size == 1 and mail_to("ivy", since).size == 1
    waiting = maya.send(Server.families.roster()).waiting
    expect waiting.map(it => it.name) == ["Zed"]

    maya.send(Server.joining.turn_away(waiting[0].id))
    zed.send(ask)
    expect mail_to("maya", since).size == 1
    _ = asking(maya, "Sam")
    expect mail_to("maya", since).size == 2

    wait(25h)
    zed.send(Server.joining.withdraw())
    zed.send(ask)
    expect mail_to("maya", since).size == 3
  })
}

test "someone who turns the mail off gets none" with test_tabs {
  play(() => {
    (maya, noor, _) = three_siblings()
    noor.open_tab("/account").click("Email me when there's something for me")
    since = quiet_moment()
    _ = maya.send(Server.needs.add(furnace()))
    expect mail_to("noor", since).is_empty() and mail_to("theo", since).size == 1
  })
}
