# Reviews

## 9 January 2027, at 51beabe

I tried about sixty odd texts on the matcher, mostly news that looks like small print and small print
in other forms, and ran each bug below on the page. These showed nothing wrong: 20,000 drawn
mixes of small print and news (no panic, and all text shown in place), a double click on "Add it",
two edit drafts, editing and removing during another tab's reading list, 300 random steps in two
tabs, and fifty articles of nearly 19,000 characters (15 s in all to open, mark one and plan).

Unless it says otherwise, each example adds A and then B to one story in "My articles", with B filed
later, and marks A as read. ¶ is a blank line, and ↵ is a single line break.

### Bugs, worst first

**1. An election result with the other winner is hidden as a repeat.**
- A: `The count is over. ¶ SMITH (Lab) - 12,345 votes ¶ JONES (Con) - 12,301 votes`
- B: `The count is over. ¶ JONES (Con) - 12,345 votes ¶ SMITH (Lab) - 12,301 votes`
- Right: B stays in the list. Each candidate's number has changed, and SPEC.md never hides a changed
  number. README.md also says that a figure in a fact box stays with its label.
- Seen: "You're all caught up", and B has nothing to add. Opened, it has "0 new of 1 sentence", with
  both counts dimmed and the candidates' names in small print.

**2. A changed phone number or vote is hidden, though it's no date.**
- A: `HELPLINE, 0800-555-123 - Relatives can call at any time.` B has `0800-555-987`. Each came after
  the same first paragraph.
- A: `SENATE, 52-47-1 - The bill passed.` B has `60-39-1`.
- Right: B stays in the list, by SPEC.md's rule on numbers. README.md says that anything with a
  figure outside a dateline's date is text, and none of these could be a date.
- Seen: B has nothing to add, and its new number is in small print.

**3. A note gives a different fact as the latest version, in place of the real correction.**
- Add `Police said 12 people were injured.`, then `Police said 15 people were injured.`, and then
  `Police said 2 people were killed.`, filed in that order. Read nothing, and open the first.
- Right: "Later changed" quotes the 15, and the second article has no note. The number killed doesn't
  change the number injured. README.md warns that a change can be missed, but not of a false one.
- Seen: the first two both say "Later changed: Police said 2 people were killed." Once the third is
  read, the first calls its 12 an "Earlier figure" of the 2 killed, and has no note of the 15.

**4. A heading on the line below a byline or a credit is hidden with it.**
- A: `A train derailed outside Holbeck on Monday, injuring 34 people.`
- B: `By Joe Bell ↵ Train Driver Dies In Hospital ¶` and then A's text.
- Right: 1 new of 2 sentences, as B has without its first line. README.md says that a byline needs
  no blank line below it, and that counts are the same with small print as without.
- Seen: B has nothing to add, and the heading is in small print. The same happens when B is A's text
  and then `¶ (Reporting by Ann Lee) ↵ UPDATE: Driver Arrested`.

**5. Ordinary bylines and datelines of the forms that README.md lists still count as news.** A is as
in bug 4, and B is the same with the words below in front. B should have nothing to add.
- `By Joe Bell, chief political correspondent ¶` is "By", a name and a job title. B stays listed with
  1 new of 2 sentences. `home affairs editor` and `columnist` are sentences too.
- `By Joe Bell, home affairs editor ↵ HOLBECK, Jan 4 (Wire) - ` makes B 1 new of 1, with the byline,
  the dateline and the sentence all highlighted.
- `BERLIN, Jan 4 (dpa) - ` has an agency's name in brackets, but B is 1 new of 1. If A has that
  dateline and B has `Jan 5`, B gets "1 changed figure", which is what the ticket complained of.
- `HOLBECK, Mon Jan 4 (Wire) - ` has a weekday before its date, but B is 1 new of 1.

**6. Two small ones.**
- B is A's text, `¶ (Reporting by Ann Lee) ¶` and a lone left-to-right mark (U+200E). README.md calls
  a line of invisible characters blank, so B should have nothing to add. It has 2 new of 3 sentences:
  the credit and the invisible mark.
- With nothing read, and one article whose text is `Advertisement`, the list says "Every sentence
  that's left here repeats one that you've read." There's no such sentence.

### Known gaps that could hurt a reader, for the owner to decide

README.md names each of these or the rule behind it. In the first four, B has nothing to add.
- **Any capitals pass for a place.** `UNSAFE - Tap water in Holbeck.` is hidden after `SAFE - Tap
  water in Holbeck.`, and `NEXT HEARING, Jan 16 - Leeds Crown Court.` after the same with `Jan 9`,
  which is a changed number. So is `CONVICTED - ` after `ACQUITTED - `, and `TRAPPED - 12 passengers
  from the front carriage.` after the same with `RESCUED`. Capitals after a real dateline go too, as
  in `LONDON (Wire) - SHELL - Britain's oil giant - cut 300 jobs.` after the same with `BP`.
- **A place isn't matched.** `LEEDS - Five people died. ¶ YORK - Two people died.` is hidden after
  `LEEDS - Two people died. ¶ YORK - Five people died.`, though both tolls have changed.
- **A sentence is matched alone.** `Jones spoke. She is 45.` is hidden after `Jones spoke. She is 32.
  Smith spoke. She is 45.`
- **A cut aside can turn the meaning.** `The bridge is safe.` is hidden after `The bridge is safe, he
  lied.`
- **A figure that truly goes back is taken for the old one.** With 14, then 23, then 14 people
  missing, the newest report says that it was "Later changed" to 23, by an article filed an hour
  before it. Once the first two are read, it has nothing to add.

## 9 January 2027, a second look, at 68abd8d

The review above was mostly of small print, so I left that out. I tried about sixty pairs and runs
of reports on figures, negations, labels and notes, and ran each example below on the released page
in Chromium. These showed nothing wrong:
- Killing the browser just after adding, editing or removing an article. Each change was kept.
- Marking Port Averil's articles in a random order until none was listed. No count rose.
- A double click on "Mark read" or "Mark read and go on", Back from one edit form to another, typing
  a date and a time by key, a sentence number that's out of range, and fifteen searches.
- Marking with full storage, which warns that it wasn't saved.
- The longest names on a phone, and thirty transcripts of nearly 20,000 characters with no stops.

Each example starts with nothing read, and adds A, B and any C to one story in "My articles", filed
an hour apart in that order. ¶ is a blank line, and ↵ is a single line break. "…" in a text stands
for `A train derailed outside Holbeck on Monday,`.

### Bugs, worst first

**1. A fact box whose figures have changed is hidden as a repeat.**
- A: `Deaths ¶ At least 12. ¶ Injuries ¶ At least 34.`
- B: `Deaths ¶ At least 34. ¶ Injuries ¶ At least 12.` Mark A as read.
- Right: B has 2 changed figures, as it does without the full stops. SPEC.md never hides a changed
  number, and README.md says that a figure in a fact box stays with its label.
- Seen: "You're all caught up", and B has 0 new of 4 sentences. They needn't be swapped: deaths of
  `At least 20.` are hidden too if A had `Missing ¶ At least 20.`

**2. Once she has read the latest figure, an older one is given to her as a correction.**
- A: `… injuring 34 people.` B: `… injuring 52 people.` C: `… injuring 60 people, police said.`
  Mark A and C as read.
- Right: B is an earlier version, and the reading list leaves it out, as happens without "police
  said". README.md says so of a figure that was first reported before the one that you read.
- Seen: B has "1 changed figure", in coral beside "You read: … 34 people". Nothing on its screen
  mentions the 60. The reading list is B alone, and ends with no "Changed since", so she's left
  believing 52.

**3. A correction that mentions the old figure isn't taken for a change.**
- A: `… injuring 34 people.` B: `… injuring 60 people, up from 34.`
- Right: A is "Later changed" to B, and once A is read B has 1 changed figure. SPEC.md raises changed
  figures, and README.md gives these very words as putting another figure in the place of the 34.
- Seen: A's 34 is shown as new with no note. Finish A in a reading list and skip B, and there's no
  "Changed since". With A read, B is only "Different wording". With just B read, A isn't an earlier
  version, and the reading list proposes it.

**4. The same figure, written another way, is called a changed one, and can bring back an old toll.**
- A: `A train derailed at 9am on Monday, injuring 34 people.` B has `52` for `34`. C is A with
  `9 a.m.` for `9am`.
- Right: B has no note, and A and C are later changed to 52. C goes back to the old figure, so
  README.md dates it with A. No other figure in it has changed.
- Seen: B's 52 is "Later changed" to C's 34, and so is A's 34. Once B is read, C tops the list with
  "1 changed figure".
- These get "1 changed figure" too, though none has changed: `two hundred` after `200`, `5 km` after
  `5km`, and `January 7th` after `January 7`. So does a moved clause, as in `34 people were hurt in
  the crash on 4 January.` after `On 4 January, 34 people were hurt in the crash.`

**5. A report that agrees with an earlier one is said to reverse it.**
- A: `The tap water in Holbeck is not safe to drink.`
- B: `The tap water in Holbeck is not safe to drink and should not be used.`
- Right: B is new, and reverses nothing. The warning still stands.
- Seen: A's warning is marked "Later reversed", quoting B. With A read, B has "1 reversal", and the
  list doesn't show the sentence that it's said to reverse. `The driver has been charged with
  manslaughter.` is likewise "Later reversed" by the same with `, which he denies`.

**6. Two small ones, on where a sentence ends.**
- A: `1. Boil the water. ↵ 2. Let it cool. ↵ 3. Keep it covered.` Each number belongs with its own
  step, but it goes with the one before. So A's quote in the list is just "1.". If B puts `Run the
  tap.` first and renumbers, A has the note "Later changed: Boil the water. 3."
- A: `The line is closed. Buses will run instead.` B is the same with a no-break space (U+00A0) after
  `closed.`, as text from a web page often has. With A read, B should have nothing to add. It stays
  in the list with 1 new of 1 sentence.

### Known gaps that could hurt a reader, for the owner to decide

README.md names the rule behind each.
- **A warning that's lifted and then given again in the same words is taken for the old one.** A is
  `The water is not safe.`, B is `The water is safe.`, and C is A again. C, the newest, says that it
  was "Later reversed" by B, and B has no note. With B read, C is an "Earlier version" that the
  reading list leaves out. With A and B read, C has nothing to add. The review above has this for
  figures, but README.md says "Reversals aren't dated back", which reads as if they were safe.
- **A change of one or two words can get no warning.** README.md owns up only to "wholly different
  words". None of these gives A a "Later" note or a "Changed since", or gives B a label in the list:
  `The tap water is safe to drink.` and then `unsafe`; `The line will stay closed for three days.`
  and then `three months`; `The sale includes the ground.` and then `does not include`.
- **Commas and a moved clause can give a figure to something else.** With A read, B has nothing to
  add in both of these. `The mayor, said the police chief, took £5,000.` is hidden after the same
  with no commas. `40 people died compared with 55 last year.` is hidden after `Last year, 40 people
  died compared with 55.`
