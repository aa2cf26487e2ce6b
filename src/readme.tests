// The example under "Trying it" in README.md, press for press.
import test_tabs { css, open_tab }
import server/scenarios { wait }
import ./account { join_by_form }
import ./main { play }

test "three siblings join, and a repair is shared out as README.md says" with scenarios, test_tabs {
  play(() => {
    maya = open_tab("/")
    join_by_form(maya, "Maya")
    for label in ["Near him", "Start the list", "Family", "Copy link"] { maya.click(label) }
    (_, code) = (maya.copied() else panic("no link")).cut_text("/join/")

    siblings = ["Noor", "Theo"].map(name => {
      tab = open_tab("/join/{code else panic("no code")}", browser: name)
      join_by_form(tab, name)
      tab.click("Ask to join")
      wait(5s)
      maya.click("Let {name} in as far away")
      tab
    })

    for label in ["Your share", "Add a need", "A repair", "Add and share out"] { maya.click(label) }
    expect maya.texts(css(".timeline h2, .timeline .terms, .timeline .holder")) == [
      "Call around for three quotes", "From anywhere · 45 min", "Suggested for Noor",
      "Book the visit", "From anywhere · 15 min", "Suggested for Theo",
      "Let the technician in", "In person · 2 h", "Suggested for you",
      "Pay the bill and file the warranty", "From anywhere · 20 min", "Suggested for Theo",
    ]

    maya.click("Your share")
    for tab in siblings { tab.visit("/") }
    expect maya.texts(css(".reason")) == ["Why you? You're the only one nearby."]
    expect siblings[0].texts(css(".reason"))
      == ["Why you? At its turn, you and Theo were tied for the lightest total."]
    expect siblings[1].texts(css(".reason")) == [
      "Why you? At its turn, yours was the lightest total: 0 min to Noor's 45 min.",
      "Why you? At its turn, yours was the lightest total: 15 min to Noor's 45 min.",
    ]
  })
}
