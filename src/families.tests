import test_tabs { css, open_tab }
import server/scenarios { becomes_true, wait }
import ./account { join_by_form, joined }
import ./helpers { admitted, asking, founder, invitation_code, refusal, three_siblings }
import ./main { play }

with scenarios

test "a newcomer creates an account and starts a family" with test_tabs {
  play(() => {
    tab = open_tab("/family")
    join_by_form(tab, "Maya")
    tab.type("What do you call your father?", "Papa")
    tab.click("Far away")
    tab.click("Start the list")
    expect tab.is_visible("Who's helping Papa")
    expect tab.attribute("Maya: Far away", "aria-pressed") == "true"
  })
}

test "a sibling follows the link, and their page opens when they're let in" with test_tabs {
  play(() => {
    maya = founder("Maya")
    (organizer, path) = (maya.open_tab("/family"), "/join/{invitation_code(maya)}")
    organizer.click("Copy link")
    expect organizer.copied() is some(link) and link.starts_with("http") and link.ends_with(path)

    noor = open_tab(path, browser: "Noor's")
    join_by_form(noor, "Noor")
    expect noor.is_visible("Maya is organizing help for Dad")
    noor.click("Ask to join")
    expect noor.is_visible("Waiting for Maya")

    wait(2s)
    expect organizer.is_visible("noor@example.com")
    organizer.click("Let Noor in as far away")
    expect becomes_true(15s, () => noor.is_visible("Who's helping Dad"))
    expect noor.texts(css(".siblings .badge")) == ["Nearby", "Far away"]
    expect not noor.is_visible("Copy link") and not noor.is_visible("Noor: Nearby")
  })
}

test "a new link stops the old one, and whoever has asked waits until they stop" with test_tabs {
  play(() => {
    (maya, _, _) = three_siblings()
    (old_link, sam) = ("/join/{invitation_code(maya)}", asking(maya, "Sam").0.open_tab("/"))
    organizer = maya.open_tab("/family")
    organizer.click("Make a new link")
    organizer.click("Replace it")
    wait(5s)
    expect organizer.is_visible("sam@example.com") and sam.is_visible("Waiting for Maya")
    expect joined("Zed")
      .open_tab(old_link)
      .screen()
      .contains("That link no longer works. Ask your sibling for a new one.")

    sam.click("Stop waiting")
    expect sam.is_visible("Start your family's list")
    expect becomes_true(15s, () => not organizer.is_visible("sam@example.com"))
  })
}

test "the organizer records that a sibling has moved nearby" with test_tabs {
  play(() => {
    (maya, noor, _) = three_siblings()
    maya.open_tab("/family").click("Theo: Nearby")
    expect noor.open_tab("/family").texts(css(".siblings .badge"))
      == ["Nearby", "Far away", "Nearby"]
  })
}

test "someone who is turned away can start their own family" with test_tabs {
  play(() => {
    maya = founder("Maya")
    tab = asking(maya, "Zed").0.open_tab("/family")
    organizer = maya.open_tab("/")
    expect organizer.screen().contains("Zed is asking to join.")
    organizer.click("Answer them")
    organizer.click("Turn away Zed")
    expect becomes_true(15s, () => tab.is_visible("Start the list"))
  })
}

test "the organizer corrects the father's name, and each sibling their own" with test_tabs {
  play(() => {
    (maya, noor, _) = three_siblings()
    expect refusal(noor, Server.families.rename_father(Edit.of("Dad", "Pa")))
      .contains("Only the organizer")
    (family, account) = (maya.open_tab("/family"), noor.open_tab("/account"))
    family.type("What you call him", "Papa")
    family.click("Save the name")
    account.type("Your name", "Noor R.")
    account.click("Save the name")
    account.click("Family")
    expect account.is_visible("Who's helping Papa")
    expect account.texts(css(".siblings strong")) == ["Maya", "Noor R.", "Theo"]
  })
}

test "on a phone, the organizer can read each name and the label, and reach every button"
    with test_tabs {
  play(() => {
    (maya, noor, _) = three_siblings()
    _ = noor.send(Server.account.rename(Edit.of("Noor", "Alexandria Papadopoulos")))
    tab = maya.open_tab("/family")
    line = tab.bounding_box(css(".siblings strong", text: "Theo")).height
    width = each(360, 390)
    tab.resize(width, 800)
    lines = tab.bounding_boxes(css(".siblings strong")).map(box => (box.height / line).round())
    expect lines[0] == 1.0 and lines[1] <= 2.0 and lines[2] == 1.0
    expect tab.is_visible("Organizer") and not tab.overflows_horizontally(css(".siblings small"))
    expect tab.bounding_boxes(css("main button"))
      .all(box => { box.x >= 0.0 and box.x + box.width <= F64(width) })
  })
}

// Each name here is one word, so it has been broken if it takes a second line.
test "from 360 wide up, no list of people breaks a word of a name, or cuts a label short"
    with test_tabs {
  set_time_limit(5m)
  play(() => {
    maya = founder("Alexandria")
    (_, _) = (admitted(maya, "Theo", :far), admitted(maya, "Wolfeschlegelstein", :nearby))
    _ = asking(maya, "Papadopoulos")
    (path, names) = each(("/family", ".list strong"), ("/", ".loads strong"))
    tab = maya.open_tab(path)
    line = tab.bounding_box(css(names, text: "Theo")).height
    var unreadable = List<Int>()
    for width in 360..=1_100 by 20 {
      tab.resize(width, 800)
      if tab.bounding_boxes(css(names)).any(box => box.height > 1.5 * line)
          or tab.overflows_horizontally(css("html, main, main li, main li small")) {
        unreadable.push(width)
      }
    }

    expect unreadable == []
  })
}
