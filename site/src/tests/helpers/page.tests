// How the page's tests work its controls, read what it shows, and reach what it has stored.
import json
import test_tabs { BrowserTab, css, open_tab }
import ../../rules/work { Work }

pub fn open_work(work: Work) -> BrowserTab {
  tab = open_tab("/")
  tab.store(:unsent, "thinning", json.encode(work))
  tab.reload()
  tab
}

// `place` is where the tree comes in the plot's list, counting from 1, whatever its tag is.
pub fn pick(tab: BrowserTab, place: Int) { tab.click(css(".stem[data-index=\"{place - 1}\"]")) }

// The dialog that loads a plot has to be open.
pub fn drop(tab: BrowserTab, name: Str, text: Str) {
  tab.add_file(name, "text/csv", text.bytes)
  tab.drop_files(css(".chooser"), [name])
}

pub fn heading(tab: BrowserTab) -> Text { tab.texts(css(".docket h2")).join("") }

pub fn density(tab: BrowserTab) -> Text { tab.texts(css("#density b")).join("") }

pub fn cut_tags(tab: BrowserTab) -> List<Text> { tab.texts(css(".plan .tag")) }
