# Reviews

## 9 January 2027, at 51beabe

I tried about sixty odd texts on the matcher, mostly news that looks like small print and small print
in other forms, and ran each bug below on the page. These showed nothing wrong: 20,000 drawn
mixes of small print and news (no panic, and all text shown in place), a double click on "Add it",
two edit drafts, editing and removing during another tab's reading list, 300 random steps in two
tabs, and fifty articles of nearly 19,000 characters (15 s in all to open, mark one and plan).

Unless it says otherwise, each example adds A and then B to one story in "My articles", with B filed
later, and marks A as read. ¶ is a blank line, and ↵ is a single line break.

### Bugs, worst first

**1. An election result with the other winner is hidden as a repeat.**
- A: `The count is over. ¶ SMITH (Lab) - 12,345 votes ¶ JONES (Con) - 12,301 votes`
- B: `The count is over. ¶ JONES (Con) - 12,345 votes ¶ SMITH (Lab) - 12,301 votes`
- Right: B stays in the list. Each candidate's number has changed, and SPEC.md never hides a changed
  number. README.md also says that a figure in a fact box stays with its label.
- Seen: "You're all caught up", and B has nothing to add. Opened, it has "0 new of 1 sentence", with
  both counts dimmed and the candidates' names in small print.

**2. A changed phone number or vote is hidden, though it's no date.**
- A: `HELPLINE, 0800-555-123 - Relatives can call at any time.` B has `0800-555-987`. Each came after
  the same first paragraph.
- A: `SENATE, 52-47-1 - The bill passed.` B has `60-39-1`.
- Right: B stays in the list, by SPEC.md's rule on numbers. README.md says that anything with a
  figure outside a dateline's date is text, and none of these could be a date.
- Seen: B has nothing to add, and its new number is in small print.

**3. A note gives a different fact as the latest version, in place of the real correction.**
- Add `Police said 12 people were injured.`, then `Police said 15 people were injured.`, and then
  `Police said 2 people were killed.`, filed in that order. Read nothing, and open the first.
- Right: "Later changed" quotes the 15, and the second article has no note. The number killed doesn't
  change the number injured. README.md warns that a change can be missed, but not of a false one.
- Seen: the first two both say "Later changed: Police said 2 people were killed." Once the third is
  read, the first calls its 12 an "Earlier figure" of the 2 killed, and has no note of the 15.

**4. A heading on the line below a byline or a credit is hidden with it.**
- A: `A train derailed outside Holbeck on Monday, injuring 34 people.`
- B: `By Joe Bell ↵ Train Driver Dies In Hospital ¶` and then A's text.
- Right: 1 new of 2 sentences, as B has without its first line. README.md says that a byline needs
  no blank line below it, and that counts are the same with small print as without.
- Seen: B has nothing to add, and the heading is in small print. The same happens when B is A's text
  and then `¶ (Reporting by Ann Lee) ↵ UPDATE: Driver Arrested`.

**5. Ordinary bylines and datelines of the forms that README.md lists still count as news.** A is as
in bug 4, and B is the same with the words below in front. B should have nothing to add.
- `By Joe Bell, chief political correspondent ¶` is "By", a name and a job title. B stays listed with
  1 new of 2 sentences. `home affairs editor` and `columnist` are sentences too.
- `By Joe Bell, home affairs editor ↵ HOLBECK, Jan 4 (Wire) - ` makes B 1 new of 1, with the byline,
  the dateline and the sentence all highlighted.
- `BERLIN, Jan 4 (dpa) - ` has an agency's name in brackets, but B is 1 new of 1. If A has that
  dateline and B has `Jan 5`, B gets "1 changed figure", which is what the ticket complained of.
- `HOLBECK, Mon Jan 4 (Wire) - ` has a weekday before its date, but B is 1 new of 1.

**6. Two small ones.**
- B is A's text, `¶ (Reporting by Ann Lee) ¶` and a lone left-to-right mark (U+200E). README.md calls
  a line of invisible characters blank, so B should have nothing to add. It has 2 new of 3 sentences:
  the credit and the invisible mark.
- With nothing read, and one article whose text is `Advertisement`, the list says "Every sentence
  that's left here repeats one that you've read." There's no such sentence.

### Known gaps that could hurt a reader, for the owner to decide

README.md names each of these or the rule behind it. In the first four, B has nothing to add.
- **Any capitals pass for a place.** `UNSAFE - Tap water in Holbeck.` is hidden after `SAFE - Tap
  water in Holbeck.`, and `NEXT HEARING, Jan 16 - Leeds Crown Court.` after the same with `Jan 9`,
  which is a changed number. So is `CONVICTED - ` after `ACQUITTED - `, and `TRAPPED - 12 passengers
  from the front carriage.` after the same with `RESCUED`. Capitals after a real dateline go too, as
  in `LONDON (Wire) - SHELL - Britain's oil giant - cut 300 jobs.` after the same with `BP`.
- **A place isn't matched.** `LEEDS - Five people died. ¶ YORK - Two people died.` is hidden after
  `LEEDS - Two people died. ¶ YORK - Five people died.`, though both tolls have changed.
- **A sentence is matched alone.** `Jones spoke. She is 45.` is hidden after `Jones spoke. She is 32.
  Smith spoke. She is 45.`
- **A cut aside can turn the meaning.** `The bridge is safe.` is hidden after `The bridge is safe, he
  lied.`
- **A figure that truly goes back is taken for the old one.** With 14, then 23, then 14 people
  missing, the newest report says that it was "Later changed" to 23, by an article filed an hour
  before it. Once the first two are read, it has nothing to add.
