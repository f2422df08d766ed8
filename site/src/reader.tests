import random
import test_tabs { BrowserTab, css, open_tab }

with test_tabs

type Position = Int where 0 <= it <= 6

type Step =
  | mark_in_list(Position)
  | mark_on_its_screen(Position)
  | mark_in_other_tab(Position)
  | mark_in_reading_list
  | skip_in_reading_list
  | mark_unread(Position)
  | reload

// The facts in each article on the takeover, copied by hand from rovers.txt, so that this model
// owes nothing to the matcher. A fact after a "+" is an aside that the article didn't cut. The
// deal has a figure, so with its aside it's another fact.
const facts: List<(Text, Text)> = [
  ("Fans buy Averil Rovers for £3.2m", "long-deal fans ground debt chair+trust table"),
  ("Rovers saved by their supporters", "deal chair fans table"),
  ("Supporters take over at Anchor Park", "long-deal ground fans debt chair+trust"),
  ("Rovers’ youngest owner is six days old", "deal fans ivy vote table"),
  ("Rovers’ small print leaves out the stadium", "no-ground rent more-debt deal fans"),
  ("Fans own the club but not the ground", "long-deal no-ground more-debt chair table"),
  ("Rovers deal: the key points", "deal fans no-ground more-debt"),
]

// Each article that should be listed, with its count, in alphabetical order.
fn expected_rows(marked: [Text]) -> List<Text> {
  seen = facts.filter(it => marked.has(it.0)).map(it => it.1).join(" ")
  known = seen.split_text(" ")
  var rows = List<Text>()
  for (headline, own) in facts {
    count =
      own.split_text(" ").count(fact => not known.any(it => it == fact or it.cut('+').0 == fact))
    if count > 0 { rows.push("{headline}: {count} new") }
  }

  rows.sorted()
}

fn rows(tab: BrowserTab, row: Str = ".entry") -> List<Text> {
  counts = tab.texts(css("{row} .count b"))
  headlines = tab.texts(css("{row} h2"))
  List.filled_by(headlines.size, i => "{headlines[i]}: {counts[i]}").sorted()
}

fn open_takeover() -> BrowserTab {
  tab = open_tab("/")
  tab.click("Rovers takeover")
  tab
}

// A step that the screen doesn't offer is passed over.
fn take_step(tab: BrowserTab, step: Step, edit marked: List<Text>) {
  match step {
    :mark_in_list(i) => mark_in_list(tab, facts[i].0, edit marked)
    :mark_in_other_tab(i) => {
      other = open_takeover()
      mark_in_list(other, facts[i].0, edit marked)
      other.close()
    }
    :mark_on_its_screen(i) => if not marked.has(facts[i].0) {
      tab.click(css(".tower:nth-child({i + 1})"))
      tab.click("Mark as read")
      marked.push(facts[i].0)
    }
    :mark_in_reading_list | :skip_in_reading_list => {
      tab.click("Reading list")
      if tab.texts(css(".current h2")) is [headline] {
        if step == :mark_in_reading_list { marked.push(headline) }
        tab.click(if step == :mark_in_reading_list { "Mark read and go on" } else { "Skip it" })
      }

      tab.click("News")
    }
    :mark_unread(i) => if marked.find(facts[i].0) is some(at) {
      tab.click("Mark unread: {facts[i].0}")
      marked.remove(at)
    }
    :reload => tab.reload()
  }
}

fn mark_in_list(tab: BrowserTab, headline: Str, edit marked: List<Text>) {
  if tab.texts(css(".entry h2")).has(headline) {
    tab.click("Mark read: {headline}")
    marked.push(headline)
  }
}

fn expect_model_after_each(steps: [Step]) {
  tab = open_takeover()
  var marked = List<Text>()
  for step in steps {
    take_step(tab, step, edit marked)
    expect tab.texts(css(".read a")) == marked
    expect rows(tab) == expected_rows(marked)

    // The reading list has only some of the articles, but gives each of them the same count.
    tab.click("Reading list")
    expect rows(tab, row: ".step").filter(row => not expected_rows(marked).has(row)) == []
    tab.click("News")
  }
}

// Opening the page is the slow part, so this has a few long sessions and not many short ones.
test "the counts follow from what she has read, however she marks it" {
  set_time_limit(120s)
  var dice = random.new(u64(each(0..4))), steps = List<Step>()
  for _ in 0..30 {
    i = dice.below(7)
    steps.push(match dice.below(9) {
      0 => :mark_in_list(i)
      1 => :mark_on_its_screen(i)
      2 => :mark_in_other_tab(i)
      3 => :mark_in_reading_list
      4 => :skip_in_reading_list
      5 => :reload
      else => :mark_unread(i)
    })
  }

  expect_model_after_each(steps)
}

test "each way of marking an article keeps what every other way has marked" {
  set_time_limit(120s)
  ways: List<Step> = [
    :mark_in_list(6), :mark_on_its_screen(1), :mark_in_other_tab(3), :mark_in_reading_list,
  ]
  first = each(0..4)
  expect_model_after_each(ways[first..] + ways[..first] + [Step.reload, :mark_unread(1)])
}

test "with no room to save, no count rises" {
  tab = open_takeover()
  tab.click("Mark read: {facts[6].0}")
  tab.set_storage_full(true)
  tab.click("Mark read: {facts[1].0}")
  expect rows(tab) == expected_rows([facts[6].0, facts[1].0])
  tab.reload()
  expect rows(tab) == expected_rows([facts[6].0])
}
