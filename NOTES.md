# Notes

## Open questions
SPEC.md is a short brief. These are the readings that the program follows.

- **How long is history kept, and how much may one member add?** For good, and any amount. Each edit saves a whole copy, so 13,000 one-number edits of a record with 16 KiB of text take about 220 MB, and 7,000 choices that are added one at a time take 1.5 GB. Once memory is full nobody can edit or open a view, and deleting records frees nothing. The alternatives are to let visits expire and drop the versions that none needs, to save only what changed, or to give each member a quota.
- **What counts as looking?** Opening a view does, whether or not the reader fetches its report. So that a lost reply loses no news, visits are numbered, and a report can start from any earlier visit that's kept.
- **Whose week is "this week"?** The whole list has one time zone, and weeks run from Monday to Sunday.
- **What if the view itself was edited?** The brief names only edits and dates as causes. An edit of the view's definition is reported as a cause too, so that the reports still add up.
- **Which of several edits is responsible?** The last one that made the difference.
- **What if a private view is shared again?** Its readers get their visits back, and a report covers the time when it was private. So it can blame an edit of the view that was made then, and show who made it and when. It never shows that definition, but the causes can tell a reader which of the reported records it matched, which is at odds with rule 5. The alternatives are to delete other readers' visits when a view becomes private, so that they start again, or to blame the edit that shared it again.
- **Who may join?** Everyone who's signed in sees the whole list, so only an administrator adds members.

## Rules that must always hold
1. While I page through a view, no record is skipped or repeated, whatever is edited meanwhile.
2. What I had last time, plus what arrived, minus what left, is exactly what I have now, even if only the date has changed.
3. The edit or date that a report blames really made that difference.
4. Renaming a field never changes what my view matches.
5. Nobody else sees my private views, changes any view of mine, or uses up my report by looking.
6. Only an administrator changes the fields.

## Other rules
- Any member may read, edit and delete any record. Edits to different fields of a record don't overwrite each other.
- A deleted record's old versions are kept, and visits from before the deletion still show it.
- Fields and choices can be added and renamed, but not removed, reordered or given another kind.
- Names of fields and choices ignore case. A request uses the names of the moment, and a visit shows those that it was opened with.
- A text can't be "". Null empties a field.
- An empty field passes no test but `is_empty`, so `not` of any other test matches it.
- `equal` and groups tell "Tea" from "tea". Sorting ignores case in a text's first 200 bytes, and is otherwise by code point.
- Choices sort in the order that they were defined, and people by name. Empty fields go last in either direction, and ties go in the order that the records were created.
- A report lists arrivals, then departures, then moves. A record that left is shown as it was at the earlier visit.
- A report compares two visits, so a record that left and came back to the same group isn't in it. Nor is one that only changed its place within a group.
- A move is blamed on the last change to the record's group, even if it was out of the view at the time.
- Grouping a view by another field moves every record that stays in it.
- A visit that's no longer kept gets 410, and so does a report that starts from it.
- A view is private until it's shared, even from administrators. While it's private, other readers' visits get 404, and deleting it deletes them.
- An administrator can't change their own access. Accounts are disabled, and never renamed or removed. A disabled member's shared views stay, and records can still name them.
- A member's name may be an e-mail address, which nobody checks.
- An administrator chooses a new member's first password, and so can log in as them until they change it.
