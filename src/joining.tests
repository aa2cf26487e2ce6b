import server/scenarios { move_clock }
import ./account { joined }
import ./helpers {
  admitted, asking, founder, furnace, invitation_code, refusal, three_siblings, who_has,
}
import ./main { play }
import ./families
import ./needs

with scenarios

const no_family = "You aren't in a family yet."
const only_organizer = "Only the organizer can do that."

test "someone with the link sees two names, and nothing more until they're let in" {
  play(() => {
    maya = founder("Maya")
    (noor, noor_id) = asking(maya, "Noor")
    two_names = Invitation { father: "Dad", organizer: "Maya" }
    expect noor.send(Server.joining.invitation(invitation_code(maya))) == two_names
    expect noor.send(Server.joining.my_standing()) == :waiting(two_names)
    expect refusal(noor, Server.families.roster()) == no_family
    expect refusal(noor, Server.joining.let_in(noor_id, :far)) == no_family

    maya.send(Server.joining.let_in(noor_id, :far))
    siblings = noor.send(Server.families.roster()).siblings
    expect siblings.map(it => "{it.name} {it.lives.name}") == ["Maya nearby", "Noor far"]
  })
}

test "only the organizer has the link, sees who is waiting, and answers them" {
  play(() => {
    (maya, noor, _) = three_siblings()
    (_, sam_id) = asking(maya, "Sam")
    expect maya.send(Server.families.roster()).waiting.map(it => it.email) == ["sam@example.com"]

    roster = noor.send(Server.families.roster())
    expect roster.waiting.is_empty() and roster.invitation is none and not roster.may_organize
    expect refusal(noor, Server.joining.let_in(sam_id, :far)) == only_organizer
    expect refusal(noor, Server.joining.turn_away(sam_id)) == only_organizer
    expect refusal(noor, Server.joining.replace_link()) == only_organizer
    expect refusal(founder("Zed"), Server.joining.let_in(sam_id, :far)) == not_waiting
  })
}

const not_waiting = "They're no longer waiting to be let in."

test "someone who has stopped waiting can't be let in from a screen that's behind" {
  play(() => {
    maya = founder("Maya")
    (sam, sam_id) = asking(maya, "Sam")
    match each(0..4) {
      0 => sam.send(Server.joining.withdraw())
      1 => maya.send(Server.joining.turn_away(sam_id))
      2 => sam.send(Server.joining.ask(invitation_code(founder("Zed"))))
      else => sam.send(Server.families.start("Pa", :far))
    }

    expect refusal(maya, Server.joining.let_in(sam_id, :far)) == not_waiting
  })
}

test "a person is in one family at a time" {
  play(() => {
    (maya, zed) = (founder("Maya"), founder("Zed"))
    expect refusal(maya, Server.families.start("Pa", :far)).contains("already in a family")
    expect refusal(maya, Server.joining.ask(invitation_code(zed))).contains("already in a family")
  })
}

test "a link that's been replaced stops working" {
  play(() => {
    (maya, sam) = (founder("Maya"), joined("Sam"))
    old_code = invitation_code(maya)
    maya.send(Server.joining.replace_link())
    expect refusal(sam, Server.joining.ask(old_code)).contains("no longer works")
    sam.send(Server.joining.ask(invitation_code(maya)))
  })
}

test "a family has up to twelve siblings, and twelve people waiting" {
  play(() => {
    maya = founder("Maya")
    for number in 2..=12 { _ = admitted(maya, "Sibling{number}", :far) }
    ids = List.filled_by(12, number => asking(maya, "Cousin{number}").1)
    expect refusal(maya, Server.joining.let_in(ids[0], :far)).contains("up to 12 siblings")
    expect refusal(joined("Zed"), Server.joining.ask(invitation_code(maya))).contains("Too many")
  })
}

test "a tie goes to whoever joined first, even if the clock has been set back since" {
  play(() => {
    maya = founder("Maya")
    _ = admitted(maya, "Noor", :far)
    move_clock(-1h)
    _ = admitted(maya, "Theo", :far)
    expect who_has(maya, maya.send(Server.needs.add(furnace()))) == "Noor?, Theo?, Maya?, Theo?"
    expect maya.send(Server.families.roster()).siblings.map(it => it.name)
      == ["Maya", "Noor", "Theo"]
  })
}
