// A report corrects only the fact that it's about.
import test_tabs
import ./own_samples { counts, later_notes, open_story }

with test_tabs

const injured = "Police said 12 people were injured."
const injured_15 = injured.replace("12", "15")
const killed = "Police said 2 people were killed."

fn changed_to(text: Str) -> Text { "Later changed | {text} | B, 5 January 2027, 01:00" }

test "the number killed isn't the latest version of the number injured" {
  tab = open_story([injured, injured_15, killed])
  expect later_notes(tab, ["A", "B", "C"]) == [changed_to(injured_15), "", ""]
}

test "reading it makes neither count of the injured an earlier version" {
  tab = open_story([injured, injured_15, killed], read: ["C"])
  expect counts(tab) == ["A reports", "1 new of 1 sentence", "B reports", "1 new of 1 sentence"]
  expect later_notes(tab, ["A", "B"]) == [changed_to(injured_15), ""]
}

test "nor is it a changed figure" {
  expect counts(open_story([injured, injured_15, killed], read: ["A"])) == [
    "B reports", "1 new of 1 sentence", "1 changed figure",
    "C reports", "1 new of 1 sentence",
  ]
}

test "the injured are still changed in other words, or beside the killed" {
  text =
    each("Police said 15 people were hurt.", "Police said 15 people were injured and 2 killed.")
  expect later_notes(open_story([injured, text]), ["A"]) == [changed_to(text)]
}

const unsafe = "The tap water in Holbeck is not safe to drink."
const unusable = "The tap water in Holbeck is not safe to drink and should not be used."
const charged = "The driver has been charged with manslaughter."

test "a report that agrees and says more is new, and reverses nothing" {
  (first, second) = each(
    (unsafe, unusable),
    (unusable, unsafe),
    (charged, "The driver has been charged with manslaughter, which he denies."),
  )
  tab = open_story([first, second])
  expect later_notes(tab, ["A", "B"]) == ["", ""]
  tab.click("Mark read: A reports")
  expect counts(tab) == ["B reports", "1 new of 1 sentence"]
}

test "a negation of what was said still reverses it" {
  (first, second) = each(
    ("The tap water in Holbeck is safe to drink.", unusable),
    ("The bridge is safe.", "It is not true that the bridge is safe."),
  )
  tab = open_story([first, second])
  expect later_notes(tab, ["A"]) == ["Later reversed | {second} | B, 5 January 2027, 01:00"]
  tab.click("Mark read: A reports")
  expect counts(tab) == ["B reports", "1 new of 1 sentence", "1 reversal"]
}
