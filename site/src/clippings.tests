import random
import test_tabs { BrowserTab, css, open_tab }
import ./own_articles { add_each, headlines, open_with, remove_at }
import ./rules/samples { fire, mill_a, mill_b, mill_c }
import ./views/audit { update_notes }

with test_tabs

fn address_of(tab: BrowserTab, headline: Str) -> Text {
  tab.attribute(css(".entry h2 a", text: headline), "href") else panic("it's a link")
}

// The headline and the sentence that B's dimmed sentence leads to.
fn original(tab: BrowserTab) -> List<Text> {
  tab.click("Mill fire latest")
  tab.click(css("a.repeat"))
  tab.texts(css("h1, #spotlight"))
}

test "what a removed article dimmed links to another, or is new again, and its address is spent" {
  tab = open_tab("/")
  add_each(tab, [mill_a, mill_b, mill_c])
  (a, c) = (address_of(tab, "Fire at the mill"), address_of(tab, "Twelve saved"))
  tab.click("Mark read: Fire at the mill")
  tab.visit(c)
  tab.click("Mark as read")
  expect original(tab) == ["Fire at the mill", fire]

  remove_at(tab, a)
  expect tab.texts(css(".count, .flag")) == ["2 new of 3 sentences", "1 earlier version"]
  expect original(tab) == ["Twelve saved", fire]
  remove_at(tab, c)
  expect tab.texts(css(".count, .flag")) == ["3 new of 3 sentences"]

  add_each(tab, [mill_a])
  expect headlines(tab) == ["Fire at the mill", "Mill fire latest"]
  expect tab.count(css(".read a")) == 0
  tab.click("Port Averil")
  for address in [a, c] {
    tab.visit(address)
    expect tab.texts(css("h1")) == ["That article is gone."]
  }
}

test "removing asks first, and Port Averil's articles can't be removed" {
  tab = open_with([mill_a])
  tab.click("Fire at the mill")
  tab.click("Remove")
  tab.press("escape")
  tab.reload()
  expect tab.is_visible("Remove")
  tab.visit("/articles/kestrel-bridge-coastal-wire")
  expect not tab.is_visible("Remove")
}

test "a removed article leaves the reading list and what has changed since, in every tab" {
  tab = open_with([mill_a, mill_b, mill_c])
  tab.click("Reading list")
  tab.click("2 min")
  expect tab.texts(css(".step h2, .time"))
    == ["Fire at the mill", "29 s", "Mill fire latest", "37 s"]
  tab.click("Mark read and go on")
  tab.click("Skip it")
  expect tab.texts(css(".changed-since q"))
    == ["Crews rescued 15 people from the building.", "The road is not open."]
  expect tab.is_visible("Bring back 1 skipped")
  remove_at(if each(false, true) { tab } else { open_tab("/") }, "/articles/mine-1")
  tab.click("Reading list")
  expect tab.texts(css(".finished a")) == ["Fire at the mill"] and update_notes(tab) == []
  expect not tab.is_visible("Changed since") and tab.count(css(".totals button")) == 0
}

test "a finished article that's removed gives its time back" {
  // Each of these takes 80 seconds.
  tab = open_with([
    Details { ..mill_a, text: "Smoke ".repeat(150) },
    Details { ..mill_b, text: "Flames ".repeat(150) },
  ])
  tab.click("Reading list")
  tab.click("2 min")
  tab.click("Mark read and go on")
  expect tab.is_visible("That’s your time.")
  remove_at(open_tab("/"), "/articles/mine-0")
  expect tab.texts(css(".step h2, .time, .finished")) == ["Mill fire latest", "1 min 20 s"]
}

test "a story goes with its last article, and a search for it doesn't come back" {
  flood = Details { ..mill_b, story: "Flood" }
  tab = open_with([mill_a, flood, mill_c])
  tab.click("Mill fire")
  remover = if each(false, true) { tab } else { open_tab("/") }
  remove_at(remover, "/articles/mine-0")
  expect headlines(tab) == ["Twelve saved"]
  remove_at(remover, "/articles/mine-2")
  expect tab.texts(css(".topics button")) == ["All topics", "Flood"]
  expect headlines(tab) == ["Mill fire latest"]
  add_each(tab, [mill_a])
  expect tab.texts(css(".topics [aria-pressed=true]")) == ["All topics"]
}

test "an open article stops dimming what another tab has removed" {
  tab = open_with([mill_a, mill_b])
  tab.click("Mark read: Fire at the mill")
  tab.click("Mill fire latest")
  expect tab.count(css("a.repeat")) == 1
  remove_at(open_tab("/"), "/articles/mine-0")
  expect tab.count(css("a.repeat, .note")) == 0 and tab.count(css("mark.fresh")) == 3
  remove_at(open_tab("/"), "/articles/mine-1")
  expect tab.texts(css("h1")) == ["That article is gone."]
}

const facts: List<Text> = ["Roofs fell.", "Smoke rose.", "Pumps came.", "Rain helped."]

// A plain model of one of her articles, which owes nothing to the matcher or to how it's saved.
data Modeled { address: Text, headline: Text, sentences: List<Text>, is_read: Bool = false }

fn expect_as_modeled(tab: BrowserTab, model: [Modeled]) {
  read = model.filter(it => it.is_read)
  expect tab.texts(css(".read a")).sorted() == read.map(it => it.headline).sorted()
  expect tab.count(css(".tower")) == model.size
  for article in model {
    tab.click(css(".tower[href='{article.address}']"))
    expect tab.texts(css("h1, .copy")) == [article.headline, article.sentences.join(" ")]
    dimmed = tab.texts(css("a.repeat"))
    expect dimmed == article.sentences.filter(
      it => not article.is_read and read.any(by => by.sentences.has(it))
    )
    for sentence in dimmed {
      href = tab.attribute(css("a.repeat", text: sentence), "href")
      expect read.any(
        it => it.sentences.find(sentence).map(at => "{it.address}?sentence={at}") == href
      )
    }

    tab.click("All articles")
  }
}

test "two tabs that add, edit, mark and remove at random both show what a plain model does" {
  set_time_limit(480s)
  var dice = random.new(u64(each(0..3))), model = List<Modeled>()
  tabs = [open_with([]), open_tab("/")]
  for step in 0..20 {
    tab = tabs[dice.below(2)]
    first = dice.below(3)
    sentences: List<Text> = facts[first..first + 2]
    (headline, text) = ("Step {step}", sentences.join(" "))
    kind = if model.size < 2 { 0 } else { dice.below(7) }
    if kind == 0 {
      add_each(tab, [Details { ..mill_a, headline, text }])
      address = tab.attribute(css(".tower:last-child"), "href") else panic("it's a link")
      model.push(Modeled { address, headline, sentences })
    } else if kind == 1 {
      remove_at(tab, model.remove(dice.below(model.size)).address)
    } else if kind <= 3 {
      edit article = model[dice.below(model.size)]
      tab.visit("{article.address}/edit")
      tab.type("Headline", headline)
      tab.type("Text", text)
      tab.click("Save")
      if article.is_read and sentences != article.sentences { tab.click("Save as unread") }
      is_read = article.is_read and sentences == article.sentences
      article = Modeled { ..article, headline, sentences, is_read }
    } else {
      edit article = model[dice.below(model.size)]
      tab.visit(article.address)
      tab.click(if article.is_read { "Mark as unread" } else { "Mark as read" })
      article.is_read = not article.is_read
    }

    tab.visit("/")
    for each_tab in tabs { expect_as_modeled(each_tab, model) }
  }
}
