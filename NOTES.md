# Notes

## Open questions
None.

## Rules that must always hold
1. While I page through a view, no record is skipped or repeated, whatever is edited meanwhile.
2. What I had last time, plus what arrived, minus what left, is exactly what I have now, even if only the date has changed.
3. The edit or date that a report blames really made that difference, or would have if a filter or grouping that's the same at both visits had stayed so.
4. Renaming a field never changes what my view matches.
5. Nobody else sees a view of mine while it's private, changes any view of mine, or uses up my report by looking.
6. Only an administrator changes the fields, or the order of their choices.
7. My inbox gives exactly the counts of the report that I'd get by opening the view at that moment, whatever the clock has done. Both start from my mark, however often I've looked since.
8. Moving or deleting my mark never changes a page or a report of a visit that I've already opened.
9. Nobody else sees or moves my marks, and my inbox shows nothing of anyone else's private view.
10. However often a field is put in order, it lists each of its choices exactly once, with the id and the name that it had.
11. I can delete my view, however much it has been read or edited.
12. If my view is the same at both visits, its edits between them never change my report or my news.

## Other rules
- Everyone who's signed in sees the whole list, so only an administrator adds members.
- Any member may read, edit and delete any record. Edits to different fields of a record don't overwrite each other.
- History is kept for good, and members have no quota on it.
- A deleted record's old versions are kept, and visits from before the deletion still show it.
- Fields and choices can be added and renamed, and choices can be put in order. Neither can be removed, and a field can't be moved or given another kind.
- A field's choices are in the order that they were defined until it's put in order. One that's added later goes last, with the next id, and renaming one leaves it in its place.
- A visit keeps the order of choices that it was opened with, or its pages would skip and repeat records. A new order shows from my next visit. It changes no record's group, so it isn't in a report or an inbox.
- Names of fields and choices ignore case. A request uses the names of the moment, and a visit shows those that it was opened with.
- A text can't be "". Null empties a field.
- The whole list has one time zone, and weeks run from Monday to Sunday.
- Edits, visits and inboxes all go by the machine's clock, even when it's set back.
- An empty field passes no test but `is_empty`, so `not` of any other test matches it.
- `equal` and groups tell "Tea" from "tea". Sorting ignores case in a text's first 200 bytes, and is otherwise by code point.
- Choices are grouped and sorted in their field's order, and people by name. Empty fields go last in either direction, and ties go in the order that the records were created.
- A report starts from the mark that I had when I opened its visit, even after the mark has moved or gone. If I had none, opening counts as looking, whether or not I fetch the report, and it starts from my visit before.
- Opening a view never moves my mark. A mark only moves forward, but once I've deleted it, I may mark any visit that's kept.
- A report lists arrivals, then departures, then moves. A record that left is shown as it was at the earlier visit.
- A report compares two visits, so a record that left and came back to the same group isn't in it. Nor is one that only changed its place within a group.
- An edit of the view's definition is a cause too. Of several edits, the last one that made the difference is responsible.
- If the filter is the same at a report's two visits, each arrival and departure has the cause that it would have had if the filter had stayed so. The same goes, separately, for the grouping and each move. "The same" is the same parts in the same order, whatever has been renamed, so a filter that's only reworded isn't.
- My edit of a record takes the blame from a colleague's earlier one, if both changed its place.
- A change is news unless its cause is my own edit of the record or the view. Creating and deleting are edits, and a change of date is always news.
- A move is blamed on the last change to the record's group, even if it was out of the view at the time.
- Grouping a view by another field moves every record that stays in it.
- My last 100 visits to a view are kept, and so is each visit that was the mark when one of those was opened. So a mark never expires.
- A visit that's no longer kept gets 410, and so does a report that starts from it. An old marked visit's own report can be one of those.
- Marking a visit that's no longer kept gets 410, even if it's before the mark.
- A view is private until it's shared, even from administrators. While it's private, other readers' visits and marks get 404, and their inboxes leave it out. Deleting it deletes its visits and marks. They get 404 at once, though a much-used view's take a while to leave the store.
- Sharing a view again shares its past. Its readers get their visits and marks back, and a report covers the time when it was private. It never shows a definition from then, but it can blame an edit from then, and so tell which of the reported records that definition matched.
- An administrator can't change their own access. Accounts are disabled, and never renamed or removed. A disabled member's shared views stay, and records can still name them.
- A member's name may be an e-mail address, which nobody checks.
- An administrator chooses a new member's first password, and so can log in as them until they change it. Nobody can reset another member's password.
