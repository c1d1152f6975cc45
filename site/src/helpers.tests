import json
import test_tabs { BrowserTab, css, open_tab, role }
import ./rules/errand { Errand }

// What `shape` gives for the first draft.
pub const first_shape = "1 -2 --3 --4 --5 6 7"

pub const errand_notice = "The saved errand couldn’t be read."

pub fn saved_text(errand: Errand) -> Text { `{"errand":` + json.encode(errand) + "}" }

// Opens the page with this errand on the desk, and sends Pim out with it.
pub fn open_and_send(errand: Errand) -> BrowserTab {
  tab = open_tab("/")
  tab.store(:local, "errand", saved_text(errand))
  tab.click("Send Pim out")
  tab
}

pub fn open_morning(tab: BrowserTab, number: Int) {
  tab.click(css("[role=tab]:nth-of-type({number + 1})"))
}

pub fn slip(id: Int) -> Text { css("[data-card='{id}']") }

// Reads the errand off the page as its cards' ids, with a dash for each group that a card is in.
pub fn shape(tab: BrowserTab) -> Text {
  rows = List.filled_by(tab.count(css(".slip")), at => {
    row = ":nth-child({at + 1} of [role=treeitem])"
    id = tab.attribute(css("{row} .slip"), "data-card") else panic("a card has no id")
    "-".repeat(tab.count(css("{row} .spines span"))) + id
  })

  rows.join(" ")
}

pub fn pick(tab: BrowserTab, menu: Str, item: Str) {
  tab.click(role(:button, menu))
  tab.click(role(:menuitem, item))
}

pub fn scoreboard(tab: BrowserTab) -> Text { tab.texts(css(".leaf-tab small")).join("") }

pub fn go_to_round(tab: BrowserTab, typed: Str) {
  tab.type("Go to round", typed)
  tab.press_in("Go to round", "enter")
}

pub fn shown_round(tab: BrowserTab) -> Text { tab.texts(css(".round b")).join("") }

pub fn ask_for_answer(tab: BrowserTab) { pick(tab, "More", "Copy the baker’s own errand") }

pub fn copy_answer(tab: BrowserTab) {
  ask_for_answer(tab)
  tab.click("Show me")
}

// Damages what's saved under this key.
pub fn cut_in_half(tab: BrowserTab, key: Str, is_heard: Bool = true) {
  saved = tab.stored(:local, key) else panic("nothing was saved")
  tab.store(:local, key, saved[..saved.size / 2], is_heard: is_heard)
}
