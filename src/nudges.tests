import calls { Edit }
import test_tabs
import server/scenarios { Checkpoint, checkpoint, kill, set_peer, start, wait }
import ./account { joined }
import ./families
import ./helpers {
  admitted, asking, finish_step, founder, furnace, id_of, invitation_code, mail_to, quiet_moment,
  take_step, three_siblings, with_furnace,
}
import ./joining
import ./leaving
import ./main { play }
import ./needs

with scenarios

const can_begin = "One of your steps can begin. Have a look:"

test "a sibling is told of their first suggestion, and not of more until they've answered" {
  play(() => {
    (maya, _, _) = three_siblings()
    since = quiet_moment()
    for _ in 0..2 {
      _ = maya.send(Server.needs.add(furnace()))
      expect mail_to("theo", since) == ["A step has been suggested for you. Have a look:"]
    }

    expect mail_to("maya", since).is_empty()
  })
}

test "a sibling is told when the step before theirs is done, or is removed" {
  with_furnace((maya, noor, theo, id) => {
    take_step(noor, id, 0)
    take_step(theo, id, 1)
    take_step(maya, id, 2)
    since = quiet_moment()
    if each(true, false) {
      finish_step(noor, id, 0, "His PIN is 1234.")
    } else {
      var shorter = furnace()
      _ = shorter.tasks.remove(0)
      _ = noor.send(Server.needs.revise(id, Edit.of(furnace(), shorter)))
    }

    expect mail_to("theo", since) == [can_begin] and mail_to("maya", since).is_empty()
    expect not since.outgoing_calls("MAIL")
      .any(it => it.body.contains("PIN") or it.body.contains("Furnace"))
  })
}

test "the mail is still sent if the server dies just after the step is finished" {
  with_furnace((_, noor, theo, id) => {
    take_step(noor, id, 0)
    take_step(theo, id, 1)
    since = quiet_moment()
    finish_step(noor, id, 0)
    kill()
    start([])
    expect mail_to("theo", since).has(can_begin)
  })
}

test "the organizer is told when someone asks to join" {
  with_furnace((maya, _, _, _) => {
    since = quiet_moment()
    _ = asking(maya, "Sam")
    expect mail_to("maya", since) == ["Someone is asking to join your family. Have a look:"]
    expect mail_to("noor", since).is_empty()
  })
}

test "asking to join over and over mails the organizer once a day, and still shows each time" {
  play(() => {
    (maya, _, _) = three_siblings()
    (ivy, zed) = (founder("Ivy"), joined("Zed"))
    ask = Server.joining.ask(invitation_code(maya))
    since = quiet_moment()
    for _ in 0..20 {
      zed.send(ask)
      wait(1s)
      zed.send(Server.joining.withdraw())
    }

    zed.send(Server.joining.ask(invitation_code(ivy)))
    wait(1s)
    kill()
    start([])
    zed.send(ask)
    expect mail_to("maya", since).size == 1 and mail_to("ivy", since).size == 1
    waiting = maya.send(Server.families.roster()).waiting
    expect waiting.map(it => it.name) == ["Zed"]

    maya.send(Server.joining.turn_away(waiting[0].id))
    zed.send(ask)
    expect mail_to("maya", since).size == 1
    _ = asking(maya, "Sam")
    expect mail_to("maya", since).size == 2

    wait(25h)
    zed.send(Server.joining.withdraw())
    zed.send(ask)
    expect mail_to("maya", since).size == 3
  })
}

test "a request that the organizer wasn't mailed about doesn't use up the day's mail" {
  play(() => {
    maya = founder("Maya")
    maya.send(Server.nudges.set_wanted(false))
    since = quiet_moment()
    (zed, _) = asking(maya, "Zed")
    expect mail_to("maya", since).is_empty()
    maya.send(Server.nudges.set_wanted(true))
    zed.send(Server.joining.withdraw())
    zed.send(Server.joining.ask(invitation_code(maya)))
    expect mail_to("maya", since).size == 1
  })
}

// What can happen between two of Zed's requests.
type Interlude =
  | nothing_else
  | withdraws
  | is_turned_away
  | joins_and_leaves
  | asks_elsewhere
  | starts_own_list
  | new_link
  | new_organizer
  | restart
  | relay_goes_down
  | relay_comes_back

table Gap    | length: Duration {
  a_minute   | 1m
  half_a_day | 12h
  just_under | 1_435m
  just_over  | 1_445m
}

test "whatever happens between one account's requests, the family's mails are a day apart" (
  history: [(Interlude, Gap); 6],
) {
  set_time_limit(5m)
  play(() => {
    (maya, ivy) = (founder("Maya"), founder("Ivy"))
    var organizer = copy maya, other = admitted(maya, "Noor", :far)
    since = quiet_moment()
    (zed, zed_id) = asking(maya, "Zed")
    for (interlude, gap) in history {
      wait(1s)
      match interlude {
        :nothing_else => {}
        :withdraws => zed.send(Server.joining.withdraw())
        :is_turned_away => organizer.send(Server.joining.turn_away(zed_id))
        :joins_and_leaves => {
          organizer.send(Server.joining.let_in(zed_id, :far))
          zed.send(Server.leaving.leave())
        }
        :asks_elsewhere => zed.send(Server.joining.ask(invitation_code(ivy)))
        :starts_own_list => {
          zed.send(Server.families.start("Pa", :far))
          zed.send(Server.leaving.close())
        }
        :new_link => organizer.send(Server.joining.replace_link())
        :new_organizer => {
          organizer.send(Server.leaving.hand_over(id_of(other)))
          (organizer, other) = (other, organizer)
        }
        :restart => {
          kill()
          start([])
        }
        :relay_goes_down => set_peer("smtp", :down, optional: true)
        :relay_comes_back => set_peer("smtp", :ok)
      }

      zed.send(Server.joining.withdraw())
      wait(gap.length)
      zed.send(Server.joining.ask(invitation_code(organizer)))
      expect organizer.send(Server.families.roster()).waiting.map(it => it.id) == [zed_id]
    }

    set_peer("smtp", :ok)
    wait(1h)
    mails = since.outgoing_calls("MAIL maya@") + since.outgoing_calls("MAIL noor@")
    sent = mails.map(it => Duration.from_ms(it.at)).sorted()
    expect not sent.is_empty()
    for i in 1..sent.size { expect sent[i] - sent[i - 1] >= 24h }
  })
}

test "someone who turns the mail off gets none" with test_tabs {
  play(() => {
    (maya, noor, _) = three_siblings()
    noor.open_tab("/account").click("Email me when there's something for me")
    since = quiet_moment()
    _ = maya.send(Server.needs.add(furnace()))
    expect mail_to("noor", since).is_empty() and mail_to("theo", since).size == 1
  })
}
