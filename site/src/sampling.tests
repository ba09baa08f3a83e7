import test_tabs { BrowserTab, css, open_tab }
import ./page_helpers { add, save_lists }

with test_tabs

const own_list = "Bato, 60 m: 1-20"
const own_text = "Jan 7 09:00 Tess: 0855H bato 1 tumba"

fn warnings(tab: BrowserTab) -> List<Text> { tab.texts(css(".made-up p")) }

fn warning_of(texts: Int) -> List<Text> {
  if texts == 0 { return [] }
  ["This desk has {texts} made-up texts from the sample, and they count toward the load."]
}

test "the page still says that it has made-up texts once the clerk has saved a pole list" {
  tab = open_tab("/")
  tab.click("Pole lists")
  save_lists(tab, own_list)
  add(tab, own_text)
  expect warnings(tab) == warning_of(13)
  tab.reload()
  expect warnings(tab) == warning_of(13)
}
