import test_tabs { BrowserTab, css }
import time
import server/scenarios { Checkpoint, TestClient, checkpoint, kill, start, wait }
import ./helpers { accepting, cardiology, edit_need, finish_step, who_has }
import ./steps { with_need }

with scenarios, test_tabs

// Returns the mails about a change that they've been sent.
fn mails(name: Str, since: Checkpoint) -> List<Text> {
  wait(10s)
  since.outgoing_calls("MAIL {name}@").filter(it => it.contains("has changed")).map(it => it.text)
}

// Returns the earlier and the present value of each thing that the tab's notices give.
fn changes_in(tab: BrowserTab) -> List<Text> { tab.texts(css(".notice .value")) }

// The same, for a fresh look at Your share and at the need's screen, which have to agree.
fn changes_for(sibling: TestClient, need_id: Str) -> List<Text> {
  tab = sibling.open_tab("/")
  on_share = changes_in(tab)
  tab.visit("/needs/{need_id}")
  expect changes_in(tab) == on_share and tab.count(css(".notice")) == min(on_share.size, 1)
  tab.close()
  on_share
}

test "a sibling is told when the date and the notes change around their step" {
  with_need(cardiology(), (maya, noor, theo, id) => {
    noor.send(accepting(noor, id, 0))
    finish_step(noor, id, 0)
    maya.send(accepting(maya, id, 1))
    since = checkpoint()
    edit_need(theo, id, (edit typed) => {
      (typed.due, typed.notes) = (time.Date.parse("2027-02-05"), "At 9 am")
    })

    changes: List<Text> = ["February 10, 2027", "February 5, 2027", "At 2 pm", "At 9 am"]
    expect changes_for(maya, id) == changes
    expect mails("maya", since) is [mail]
      and ["Cardiology", "Feb", "2027-02", "2 pm", "9 am", "Dad"].all(it => not mail.contains(it))

    kill()
    start([])
    expect changes_for(maya, id) == changes and mails("maya", since).size == 1
    expect changes_for(noor, id).is_empty() and mails("noor", since).is_empty()
    expect changes_for(theo, id).is_empty() and mails("theo", since).is_empty()

    tab = maya.open_tab(each(Text("/"), "/needs/{id}"))
    expect tab.is_enabled("Mark done: Drive Dad there")
    tab.click("Got it: Cardiology visit")
    expect changes_in(tab).is_empty() and changes_for(maya, id).is_empty()
    expect who_has(noor, id) == "Noor did, Maya has, Theo?"
  })
}
