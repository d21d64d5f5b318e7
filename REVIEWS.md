# Reviews

## 2027-01-06, at 6b2b587

Two bugs, both reads that time out within README.md's limits. I saw no wrong page or count, no lost data and no panic.

### What I tried
All on the built server, with four cores.
- 30,000 random steps by three members, against a model of my own: filters, groups, sorts, renames, orders of choices, marks, expiring visits, causes and `news`. They agreed. I changed the day by restarting in another time zone, so no real midnight, new week or new month was tried.
- Odd numbers, dates, periods, names, texts, orders, cursors and bodies. A stranger, a disabled member, and repeats with an `Idempotency-Key`, also after a restart.
- Seven callers who edit, reorder and read at once, with five kills. Every record that was acknowledged survived, and every page and report came back the same.
- A journal that's cut short, damaged or missing, a data folder that's replaced in use or reached by a link, and two servers on one folder. The link works, and the rest are refused.
- Full memory and then a restart, 100 fields of 200 long choices, a report of 200 of the largest changes, and 100,000 records of 16 KB.

### Bugs
**1. Changing only a view's sort can make its owner's whole inbox get 504.**

Input: Ann saves "mine, due this week", opens it and marks visit 1. Someone else creates 100,000 records that match. Ann then saves the view again and again, with the same filter and a sort by Title, changing only `descending`. She asks for `GET /inbox?limit=1`.

Right answer: 200, with `arrived` and `news` of 100,000, within seconds. A sort changes no count, and the same view's report takes 0.4 s after 300 such edits. README.md's remedy is a smaller `limit`, but this is one view.

What it did:

| Edits of the sort since the mark | 0 | 1 | 10 | 50 | 100 | 200 |
|-|-|-|-|-|-|-|
| The inbox | 0.2 s | 1 s | 3.6 s | 14 s | 28 s | 504 after 30 s |

With a filter of 99 `contains` parts, 40 edits take 24 s. It also gets 504 with no record edited, when a new day brings the records into an Overdue view. The page's other views are lost with it, until she marks a later visit.

**2. `contains` on repetitive ASCII text is over ten times slower than README.md says, and a view that's accepted can't be read.**

Input: 25,000 records, each with 8,000 random 0s and 1s, separated by commas (400 MB in all). A view is `any` of 99 `contains`, each with 40 such digits. Open it, and ask for its records with `?limit=1`.

Right answer: 200, with no records, in about two seconds. README.md says that `contains` adds "about a second for each 200 MB of text that isn't ASCII, and less for ASCII", and doesn't mention the number of parts.

What it did: 504 after 30 s. The view was shared, and a follower's `GET /inbox?limit=1` went from 0.03 s to 504 too. With 10,000 such records, a page takes 0.3 s for one part, 1.8 s for ten and 17 s for 99. With 400 MB of the letters ACGT it takes 10 s. This needs unusual data: 1.6 GB of English words took 7.5 s, as README.md says.

### For the owner to decide
NOTES.md or README.md allows each of these, but each could hurt a user.
1. **Should an edit of my view that I undo use up my news?** Ann follows her view of Open records, and Bo sets one to Done. Her inbox has `left` 1 and `news` 1. She saves the view without its filter, and then puts the filter back. Now `news` is 0, though her mark hasn't moved, and the report blames her own `view_edited` and never names Bo. Ungrouping and regrouping does the same to a move. That follows from "the last one that made the difference is responsible", but the view is the same at both visits.
2. **Should one slow view fail a whole page of the inbox?** As in bug 2, a shared view's owner can do that to every follower, and the 504 doesn't say which view to stop following.
3. **Should anyone be able to remove a disabled member's shared view?** An administrator gets 403, so it stays in everyone's list unless its owner is let back in.
4. **Should `contains` match other spellings?** "café" doesn't find the same word with a separate accent, though names of fields treat the two alike. "istanbul" doesn't find "İstanbul", nor "STRASSE" "Straße".
5. **Should a new member have to change their first password?** Until they do, the administrator who chose it can log in as them, which opens their private views.

You've already settled these, and they still happen as NOTES.md says: one member's 12,738 small edits of a large record filled a 300 MB server, after which opening a view got 507; an old visit still shows a deleted record; and a view that's shared again tells which records its private definition matched.
