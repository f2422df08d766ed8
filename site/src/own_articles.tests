// Helpers for the page tests that add her own articles, and read back what's shown of them.
import json
import test_tabs { BrowserTab, css, open_tab }
import ./rules/details { Details, Field }
import ./rules/samples { clipped, report }
import ./views/audit { update_notes }

// Opens "My articles" with these already added, at /articles/mine-0, /articles/mine-1 and so on.
pub fn open_with(all: [Details]) -> BrowserTab {
  tab = open_tab("/try")
  for it in clipped(all) { tab.store(:unsent, "article/{it.id}", json.encode(it)) }
  tab.store(:local, "collection", "mine")
  tab.visit("/")
  tab
}

pub fn headlines(tab: BrowserTab) -> List<Text> { tab.texts(css(".entry h2")) }

// The headline, the count and any labels of each article in the list.
pub fn listing(tab: BrowserTab) -> List<Text> { tab.texts(css(".entry h2, .entry .count, .flag")) }

pub fn chosen(tab: BrowserTab) -> List<Text> { tab.texts(css(".switcher [aria-current]")) }

// A long text is pasted, since typing it a key at a time would be slow.
pub fn fill_in(tab: BrowserTab, details: Details) {
  for field in [Field.story, :outlet, :headline, :date, :time] {
    tab.type(field.label, details.get(field))
  }

  tab.type("Text", "")
  tab.paste("Text", details.text)
}

pub fn typed(tab: BrowserTab) -> Details {
  var details = Details {}
  for field in Field.all { details = details.having(field, tab.value(field.label)) }
  details
}

// Adds each of these through the form, and returns to the list.
pub fn add_each(tab: BrowserTab, all: [Details]) {
  tab.click("My articles")
  tab.click("Add an article")
  for details in all {
    fill_in(tab, details)
    tab.click("Add it")
    expect tab.texts(css(".receipt a")) == [details.headline]
  }

  tab.click("News")
}

pub fn refusals(tab: BrowserTab) -> List<Text> { tab.texts(css(".refusal p")) }

// Removes the article at `address`, which leads back to the list.
pub fn remove_at(tab: BrowserTab, address: Str) {
  tab.visit(address)
  tab.click("Remove")
  tab.click("Remove it")
}

// Opens "My articles" with up to four texts on one story, from the outlets A to D, an hour
// apart. A "¶" stands for a blank line. `read` has the outlets to mark as read.
pub fn open_story(texts: [Str], read: [Str] = []) -> BrowserTab {
  tab = open_with(List.filled_by(texts.size, i => {
    report("Crash", ["A", "B", "C", "D"][i], "05 0{i}:00", texts[i].replace(" ¶ ", "\n\n"))
  }))

  for outlet in read { tab.click("Mark read: {outlet} reports") }
  tab
}

// The notes on later reports in each of these outlets' articles, which have to be in the list.
pub fn later_notes(tab: BrowserTab, outlets: [Str]) -> List<Text> {
  outlets.map(outlet => {
    row = tab.texts(css(".entry .byline b")).find(outlet) else panic("{outlet} isn't listed")
    tab.click(headlines(tab)[row])
    notes = update_notes(tab).join("; ")
    tab.click("All articles")
    notes
  })
}
