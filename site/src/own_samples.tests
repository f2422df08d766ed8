// Helpers for the tests of her own articles.
import json
import test_tabs { BrowserTab, css, open_tab }
import ./rules/details { Details }
import ./rules/samples { clipped }

// Opens "My articles" with these already added, at /articles/mine-0, /articles/mine-1 and so on.
pub fn open_with(all: [Details]) -> BrowserTab {
  tab = open_tab("/try")
  for it in clipped(all) { tab.store(:unsent, "article/{it.id}", json.encode(it)) }
  tab.store(:local, "collection", "mine")
  tab.visit("/")
  tab
}

pub fn headlines(tab: BrowserTab) -> List<Text> { tab.texts(css(".entry h2")) }

pub fn chosen(tab: BrowserTab) -> List<Text> { tab.texts(css(".switcher [aria-current]")) }
