# Reviews

## 2027-01-06, at 6b2b587

Two bugs, both reads that time out within README.md's limits. I saw no wrong page or count, no lost data and no panic.

### What I tried
All on the built server, with four cores.
- 30,000 random steps by three members, against a model of my own: filters, groups, sorts, renames, orders of choices, marks, expiring visits, causes and `news`. They agreed. I changed the day by restarting in another time zone, so no real midnight, new week or new month was tried.
- Odd numbers, dates, periods, names, texts, orders, cursors and bodies. A stranger, a disabled member, and repeats with an `Idempotency-Key`, also after a restart.
- Seven callers who edit, reorder and read at once, with five kills. Every record that was acknowledged survived, and every page and report came back the same.
- A journal that's cut short, damaged or missing, a data folder that's replaced in use or reached by a link, and two servers on one folder. The link works, and the rest are refused.
- Full memory and then a restart, 100 fields of 200 long choices, a report of 200 of the largest changes, and 100,000 records of 16 KB.

### Bugs
**1. Changing only a view's sort can make its owner's whole inbox get 504.**

Input: Ann saves "mine, due this week", opens it and marks visit 1. Someone else creates 100,000 records that match. Ann then saves the view again and again, with the same filter and a sort by Title, changing only `descending`. She asks for `GET /inbox?limit=1`.

Right answer: 200, with `arrived` and `news` of 100,000, within seconds. A sort changes no count, and the same view's report takes 0.4 s after 300 such edits. README.md's remedy is a smaller `limit`, but this is one view.

What it did:

| Edits of the sort since the mark | 0 | 1 | 10 | 50 | 100 | 200 |
|-|-|-|-|-|-|-|
| The inbox | 0.2 s | 1 s | 3.6 s | 14 s | 28 s | 504 after 30 s |

With a filter of 99 `contains` parts, 40 edits take 24 s. It also gets 504 with no record edited, when a new day brings the records into an Overdue view. The page's other views are lost with it, until she marks a later visit.

**2. `contains` on repetitive ASCII text is over ten times slower than README.md says, and a view that's accepted can't be read.**

Input: 25,000 records, each with 8,000 random 0s and 1s, separated by commas (400 MB in all). A view is `any` of 99 `contains`, each with 40 such digits. Open it, and ask for its records with `?limit=1`.

Right answer: 200, with no records, in about two seconds. README.md says that `contains` adds "about a second for each 200 MB of text that isn't ASCII, and less for ASCII", and doesn't mention the number of parts.

What it did: 504 after 30 s. The view was shared, and a follower's `GET /inbox?limit=1` went from 0.03 s to 504 too. With 10,000 such records, a page takes 0.3 s for one part, 1.8 s for ten and 17 s for 99. With 400 MB of the letters ACGT it takes 10 s. This needs unusual data: 1.6 GB of English words took 7.5 s, as README.md says.

### For the owner to decide
NOTES.md or README.md allows each of these, but each could hurt a user.
1. **Should an edit of my view that I undo use up my news?** Ann follows her view of Open records, and Bo sets one to Done. Her inbox has `left` 1 and `news` 1. She saves the view without its filter, and then puts the filter back. Now `news` is 0, though her mark hasn't moved, and the report blames her own `view_edited` and never names Bo. Ungrouping and regrouping does the same to a move. That follows from "the last one that made the difference is responsible", but the view is the same at both visits.
2. **Should one slow view fail a whole page of the inbox?** As in bug 2, a shared view's owner can do that to every follower, and the 504 doesn't say which view to stop following.
3. **Should anyone be able to remove a disabled member's shared view?** An administrator gets 403, so it stays in everyone's list unless its owner is let back in.
4. **Should `contains` match other spellings?** "café" doesn't find the same word with a separate accent, though names of fields treat the two alike. "istanbul" doesn't find "İstanbul", nor "STRASSE" "Straße".
5. **Should a new member have to change their first password?** Until they do, the administrator who chose it can log in as them, which opens their private views.

You've already settled these, and they still happen as NOTES.md says: one member's 12,738 small edits of a large record filled a 300 MB server, after which opening a view got 507; an old visit still shows a deleted record; and a view that's shared again tells which records its private definition matched.

## 2027-01-06, a second review, at 0a34b89

Three more bugs: an inbox that times out as its mark ages, a view that can't be deleted, and an inbox that's briefly wrong when the clock is set back. I saw no wrong page or report, no lost data and no panic. The code hasn't changed since the review above, so its bugs and questions stand.

### What I tried
On the built server, with four cores, unless it says "in a scene".
- A real midnight, while a reader read their inbox, opened a view and read its report without pause. The changes came at midnight, with the right cause.
- In a scene, a year of weeks and months, with New Year and a leap day, against Python's calendar. Reports and causes agreed in Kiritimati, and in Santiago and the Azores, whose clocks change at midnight. Havana's day began an hour earlier than Python's, because the program's newer tz database (2026f, against 2025b) has it on summer time all winter.
- Data from the two earlier releases (78b03c1 and 6bee690), after a kill. Pages, reports, tokens and a repeated write came back the same, and marking and reordering then worked. An older release refuses data that uses the new features, and does it no harm.
- Marks that are a month and a year old, an inbox of 200 views, 2,000 members, and deleting views with long histories.
- Sorting 100,000 texts that share their first 16 KB, which takes 4 s, or 14 s with a group and five terms. Sixteen slow inboxes at once, beside which another member's reads took under a second.
- Members' names that look alike, administrators who demote themselves or the first one, `ADMIN_NAME` set to an existing member, names of 300 KB, 7,000 levels of filter, and paging `GET /views` while views are deleted.

On 2027-01-07 I saw bug 1's long filter, bug 2's 2,000 readers and bug 3 again on a fresh build. I also tried these, and found nothing more:
- Two administrators who demote or disable each other at once, 40 times. Exactly one succeeded each time.
- One `Idempotency-Key` from two members, on two routes, and twelve times at once.
- Paging `GET /views` and the inbox past 50,000 of other members' private views. No page or cursor gave one away.
- 100 fields of 200 choices, with 80-character names in Russian, Vietnamese, Greek and Korean. A record that set them all took at most 0.5 s.
- A data file that can't grow, under six writers. They got 507, and a restart had exactly the records that were acknowledged.

### Bugs
**1. An inbox gets slower with each day since the reader's own edits, until it gets 504, though nothing else has happened.**

Input: Ann shares a view whose filter is `{"field": "Notes", "op": "contains", "value": "доставка"}`. She and Bo each open it and mark visit 1. She creates 15,000 records that match, each with 2 KB of Russian prose in Notes (31 MB in all). A year passes, with no edits. She asks for `GET /inbox?limit=1`.

Right answer: 200, with `arrived` 15,000 and `news` 0, in under a second. The filter has no date in it, so the answer is the one that she got on the first day. The view's report takes 0.4 s, and NOTES.md says that a mark never expires. README.md's remedy is a smaller `limit`, but this is one view. Unlike in bug 1 above, the view is never edited.

What it did:

| Ann's views and records | The mark's age | Her inbox on the first day | Her inbox at that age | Her report at that age |
|-|-|-|-|-|
| That view, 15,000 | A year | 0.3 s | 504 after 30 s | 0.4 s |
| That view, 10,000 | A year | 0.2 s | 23 s | 0.2 s |
| That view, 100,000 | 30 days | 2.4 s | 25 s | 0.9 s |
| The same in English, 100,000 | A year | 0.6 s | 6.4 s | 0.3 s |
| 20 of "mine, due by this week" on one page, 100,000 | A year | 10 s | 504 after 30 s | 0.2 s for one |

In the first row, Bo's inbox counts the same 15,000 arrivals in 0.1 s.

A long filter gets 504 on the first day. Ann follows `not` of `any` of 98 `contains`, each with 270 Russian letters, and then creates 100,000 records with short titles. `GET /inbox?limit=1` gets 504, and the report takes 0.4 s.

To get old marks, I wrote the data with a scratch build whose `calendar.day_of` was that many days behind, and then started the committed build on it. So the first day's column was timed on the scratch build.

**2. A view that many members have often opened can't be deleted.**

Input: Ann shares a view, and 2,000 members open it 100 times each. The list has no records. She sends `DELETE /views/:id`.

Right answer: 204. README.md has no limit on members or on a view's readers, and NOTES.md says that deleting a view deletes its visits.

What it did: 422 `over_cpu` after 1 s, with "nothing was saved, so ask for less at once", though there's no less to ask for. All five tries failed on an idle server, including one after a restart and one after she made the view private. Making it private does hide it from the others. With 1,500 readers it's deleted, in 1.1 s, so a slower machine would fail with fewer.

A private view that had been redefined 200,000 times got the same 422 on about ten tries before one succeeded. Another member's writes waited up to 1 s meanwhile.

**3. If the clock is set back a little across midnight, the inbox and the report disagree.** This is minor, since it lasts under a minute.

Input, in a scene: Ann follows an Overdue view (`less_than` `today`), and one record is due on 1 March. At 00:00:05 on 2 March she creates an unrelated record. Then `move_clock(-40s)`. She reads her inbox, and at once opens the view and reads its report.

Right answer: the same counts in both, by rule 7 of NOTES.md. The clock says 23:59:25 on 1 March for both requests.

What it did: the inbox had `arrived` 0 and `total` 0. The visit was dated 2 March, and its report had `arrived` 1 and `total` 1.

### For the owner to decide
1. **How should a member who forgets their password get back in?** No route resets one, and `ADMIN_NAME` with their name does nothing. The name stays taken, so they need a new account under another name, without their views or marks, and "mine" no longer finds their records. But an administrator who could reset a password could also open that member's private views.
2. **Should my edit of a record use up a colleague's unread change to it?** Ann follows a board that's grouped by Status. Bo moves a record from Open to Done, and her `news` is 1. Working from her older visit, she moves it to Doing, and so reopens finished work. `news` is now 0, and the report never names Bo, though its cause shows Done to Doing. That follows NOTES.md's rule for causes.
3. **Should a field's name be allowed invisible characters?** "Title" with a zero-width space after it is accepted beside "Title". So is a name that's only a zero-width space or a NUL. Such a field can be renamed, but not removed.

## 2027-01-07, what became of these

The first review's bug 1 and question 1, and the second's three bugs, are fixed. The first review's bug 2, `contains` on repetitive text, still stands. The owner settled the other questions as the program answered them.
