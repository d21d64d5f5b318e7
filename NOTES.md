# Notes

## Open questions
SPEC.md is a short brief. These are the readings that the program follows.

- **What counts as looking?** Opening a view does, whether or not the reader fetches its report. So that a lost reply loses no news, visits are numbered, and a report can start from any earlier visit that's kept.
- **Whose week is "this week"?** The whole list has one time zone, and weeks run from Monday to Sunday.
- **What if the view itself was edited?** The brief names only edits and dates as causes. An edit of the view's definition is reported as a cause too, so that the reports still add up.
- **Which of several edits is responsible?** The last one that made the difference.
- **Who may join?** Everyone who's signed in sees the whole list, so only an administrator adds members.

## Rules that must always hold
1. While I page through a view, no record is skipped or repeated, whatever is edited meanwhile.
2. What I had last time, plus what arrived, minus what left, is exactly what I have now, even if only the date has changed.
3. The edit or date that a report blames really made that difference.
4. Renaming a field never changes what my view matches.
5. Nobody else sees my private views, changes any view of mine, or uses up my report by looking.
6. Only an administrator changes the fields.
