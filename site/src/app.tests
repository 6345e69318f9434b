import test_tabs { css, open_tab }
import ./model

with test_tabs

test "another release and another source language are each sized afresh" {
  tab = open_tab("/")
  tab.click("Invent another")
  expect tab.texts(css(".total strong"))
    == [model.work(model.matched(invent.next_release(2, :japanese))).with_commas()]
  tab.click("From English")
  expect tab.texts(css(".total strong"))
    == [model.work(model.matched(invent.next_release(2, :english))).with_commas()]
}
