# Notes

## Open questions
None.

## Rules that must always hold
1. While I page through a view, no record is skipped or repeated, whatever is edited meanwhile.
2. What I had last time, plus what arrived, minus what left, is exactly what I have now, even if only the date has changed.
3. The edit or date that a report blames really made that difference, or would have if a filter or grouping that's the same at both visits had stayed so.
4. Renaming a field never changes what my view matches.
5. Nobody else sees a view of mine while it's private, changes any view of mine, or uses up my report by looking.
6. Only an administrator changes the fields, or the order of their choices.
7. My inbox gives exactly the counts of the report that I'd get by opening the view at that moment, whatever the clock has done. Both start from my mark, however often I've looked since.
8. Moving or deleting my mark never changes a page or a report of a visit that I've already opened.
9. Nobody else sees or moves my marks, and my inbox shows nothing of anyone else's private view.
10. However often a field is put in order, it lists each of its choices exactly once, with the id and the name that it had.
11. I can delete my view, however much it has been read or edited.
12. If my view is the same at both visits, its edits between them never change my report or my news.

## Other rules
- **Members.** Everyone who's signed in sees the whole list, and may edit or delete any record. Edits to different fields of a record don't overwrite each other.
- **Accounts.** An account can be disabled, but never renamed or removed, and records can still name a disabled member. An administrator can't change their own access. They choose a new member's first password, and so can log in as that member until it's changed. A name may be an e-mail address, which nobody checks.
- **What's permanent.** Fields and choices can't be removed, and a field can't be moved or given another kind. Members have no quota on history, and visits from before a record was deleted still show it.
- **Names.** The names of fields and choices ignore case. A request uses the names of the moment, and a visit shows those that it was opened with.
- **Empty fields.** A text can't be "". An empty field passes no test but `is_empty`, so `not` of any other test matches it.
- **Time.** Weeks run from Monday to Sunday. Edits, visits and inboxes all go by the machine's clock, even when it's set back.
- **Sorting.** `equal` and groups tell "Tea" from "tea". Sorting ignores case in a text's first 200 bytes, and is otherwise by code point. People are sorted by name. Empty fields go last in either direction, and ties go in the order that the records were created.
- **The order of choices.** Choices are in the order that they were defined until their field is put in order. One that's added later goes last, with the next id, and renaming one leaves it in its place. A new order changes no record's group, so it isn't in a report or an inbox.
- **What a report lists.** It lists arrivals, then departures, then moves, and shows a record that left as it was at the earlier visit. It only compares two visits, so it leaves out a record that left and came back to the same group, or that changed its place within a group. Grouping a view by another field moves every record that stays in it.
- **Causes.** A change is blamed on the last edit or midnight that made the difference, so my edit can take the blame from a colleague's earlier one. For a move, that's the last change to the record's group, even if it was out of the view at the time. If the filter is the same at both visits, each arrival and departure has the cause that it would have had if the filter had stayed so. The same goes, separately, for the grouping and each move. "The same" is the same parts in the same order, whatever has been renamed, so a filter that's only reworded isn't.
- **Marks.** Opening a view never moves my mark. If I have none, opening counts as looking, whether or not I fetch the report, and I may mark any visit that's kept, even one before a mark that I've deleted.
- **Visits that aren't kept.** A mark never expires, but reading or marking any visit that's no longer kept gets 410, even if it's before the mark. So does a report that starts from one, which an old marked visit's own report may do.
- **Private and deleted views.** A view is private until it's shared, even from administrators. While it's private, other readers' visits and marks get 404. Deleting it deletes its visits and marks, which get 404 at once, though a much-used view's take a while to leave the store.
- **Sharing a view again** shares its past. Its readers get their visits and marks back, and a report covers the time when it was private. It never shows a definition from then, but it can blame an edit from then, and so tell which of the reported records that definition matched.
