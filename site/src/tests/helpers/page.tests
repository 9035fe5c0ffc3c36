// How the page's tests work its controls, read what it shows, and reach what it has stored.
import json
import test_tabs { BrowserTab, css, open_tab }
import ../../rules/work { Work }

pub fn stored_json(tab: BrowserTab) -> Text {
  tab.stored(:unsent, "thinning") else panic("some work is stored")
}

pub fn stored_work(tab: BrowserTab) -> Work { json.decode<Work>(stored_json(tab)) }

// The page takes this for another tab's save. If it isn't heard, the tab has slept through it.
pub fn store_work(tab: BrowserTab, work: Work, is_heard: Bool = true) {
  tab.store(:unsent, "thinning", json.encode(work), is_heard: is_heard)
}

pub fn reload_with_json(tab: BrowserTab, stored: Str) {
  tab.store(:unsent, "thinning", stored)
  tab.reload()
}

pub fn open_work(work: Work) -> BrowserTab {
  tab = open_tab("/")
  reload_with_json(tab, json.encode(work))
  tab
}

// The sample plot, with a least density of 0. A file that has no limits is held to these.
pub fn open_with_gap_limit(gap_limit: Int) -> BrowserTab {
  tab = open_tab("/")
  tab.click("Limits")
  tab.type(css("#least-density"), "0")
  tab.type(css("#widest-gap"), "{gap_limit}")
  tab.click("Apply")
  tab
}

// `place` is where the tree comes in the plot's list, counting from 1, whatever its tag is.
pub fn pick(tab: BrowserTab, place: Int) { tab.click(css(".stem[data-index=\"{place - 1}\"]")) }

pub fn cut(tab: BrowserTab, places: [Int]) {
  for place in places {
    pick(tab, place)
    tab.press("c")
  }
}

// The dialog that loads a plot has to be open.
pub fn drop(tab: BrowserTab, name: Str, text: Str) {
  tab.add_file(name, "text/csv", text.bytes)
  tab.drop_files(css(".chooser"), [name])
}

pub fn preview(tab: BrowserTab, name: Str, text: Str) {
  tab.click("Load a plot")
  drop(tab, name, text)
}

pub fn load(tab: BrowserTab, name: Str, text: Str) {
  preview(tab, name, text)
  tab.click("Load")
}

// Saves the open plot, and returns the file's text.
pub fn saved_file(tab: BrowserTab) -> Text {
  for control in ["Load a plot", "Save the open plot", "Cancel"] { tab.click(control) }
  (tab.downloads().last() else panic("a file was saved")).text()
}

pub fn heading(tab: BrowserTab) -> Text { tab.texts(css(".docket h2")).join("") }

pub fn density(tab: BrowserTab) -> Text { tab.texts(css("#density b")).join("") }

pub fn cut_tags(tab: BrowserTab) -> List<Text> { tab.texts(css(".plan .tag")) }

pub fn forecast_gap(tab: BrowserTab) -> Text? { tab.texts(css(".forecast p b")).last() }

pub fn dialog_warnings(tab: BrowserTab) -> List<Text> { tab.texts(css("dialog .alert")) }
