# Saved Views That Remember

This is an HTTP service for a team that works through one shared list, such as its tasks or tickets. It tells each member what has changed in their own slice of that list.

Administrators define the list's fields. Members save *views*, which filter, group and sort the records, and can use terms such as "mine" and "due this week". Each time that you open a view is a *visit*, and its pages show the view as it stood then, whatever is edited meanwhile. A visit's *report* lists the records that have arrived, left or changed group since you last looked, each with the edit or the date that caused it. If you *mark* a visit as read, your reports start from there, and your *inbox* counts what has happened since.

## Running it

Build the server, and start it:

    stet build
    ADMIN_NAME=root ADMIN_PASSWORD='a long password' tmp/main

`ADMIN_NAME` and `ADMIN_PASSWORD` add the first administrator. The server listens on `HOST` (127.0.0.1) and `PORT` (8080), and keeps its data in the folder `DATA` (data). `TIME_ZONE` (UTC) says when a day begins, for everyone.

In another shell, define three helpers, which need curl and Python. Then log in, and add two fields and a colleague:

    field() { python3 -c "import json, sys; print(json.load(sys.stdin)['$1'])"; }
    log_in() { curl -s 127.0.0.1:8080/login --json "{\"name\": \"$1\", \"password\": \"$2\"}" | field token; }
    api() { curl -s -X "$2" "127.0.0.1:8080$3" -H "Authorization: Bearer $1" ${4:+--json "$4"}; echo; }

    ROOT=$(log_in root 'a long password')
    api $ROOT POST /fields '{"name": "Owner", "kind": "person"}'
    api $ROOT POST /fields '{"name": "Status", "kind": "choice", "choices": ["Open", "Done"]}'
    api $ROOT POST /members '{"name": "bo", "password": "another long password"}'
    BO=$(log_in bo 'another long password')

Add a record, and save a view of your own records. Open the view, read its first page, and mark that visit as read:

    RECORD=$(api $ROOT POST /records '{"values": {"Owner": "root", "Status": "Open"}}' | field id)
    VIEW=$(api $ROOT POST /views '{"name": "Mine", "filter": {"field": "Owner", "op": "is_me"}, "group": {"field": "Status"}}' | field id)
    api $ROOT POST /views/$VIEW/visits
    api $ROOT GET /views/$VIEW/visits/1/records
    api $ROOT PUT /views/$VIEW/mark '{"visit": 1}'

Now let Bo finish the record, and read your inbox:

    api $BO PATCH /records/$RECORD '{"values": {"Status": "Done"}}'
    api $ROOT GET /inbox

It says that one record has moved, and that this is news to you:

    {"views": [{"id": "…", "name": "Mine", "owner": "root", "mark": 1,
                "previous_total": 1, "arrived": 0, "left": 0, "moved": 1, "total": 1, "news": 1}],
     "next": null}

Open the view again, and read that visit's report:

    api $ROOT POST /views/$VIEW/visits
    api $ROOT GET /views/$VIEW/visits/2/changes

It says which record moved, and why:

    {"since": 1, "previous_total": 1, "arrived": 0, "left": 0, "moved": 1, "total": 1,
     "changes": [{
       "change": "moved",
       "record": {"id": "…", "group": {"field": "Status", "value": "Done"}, "values": {"Owner": "root", "Status": "Done"}},
       "from_group": {"field": "Status", "value": "Open"},
       "cause": {"type": "record_edited", "by": "bo", "at": "…", "fields": [{"field": "Status", "from": "Open", "to": "Done"}]}}],
     "next": null}

Mark the second visit, and the inbox's `moved` and `news` go back to 0:

    api $ROOT PUT /views/$VIEW/mark '{"visit": 2}'
    api $ROOT GET /inbox

## Routes

All but `/login` and `/healthz` need a token. An error is `{"error", "message"}`, with the `"field"` at fault if there is one. To retry a write safely, send an `Idempotency-Key` header.

| Route | Body, and notes |
|-|-|
| `POST /login`, `POST /logout` | `name`, `password` |
| `POST /me/password` | `old_password`, `new_password`. It returns a new token |
| `GET /members`, `GET /fields` | |
| `POST /members` (admin) | `name`, `password` |
| `PATCH /members/:id` (admin) | `is_admin`, `is_disabled` |
| `POST /fields` (admin) | `name`, `kind` (`text`, `number`, `date`, `choice` or `person`), `choices` |
| `PATCH /fields/:id`, `POST /fields/:id/choices`, `PATCH /fields/:id/choices/:choice` (admin) | `name` |
| `PUT /fields/:id/order` (admin) | `choices`, the id of each of a choice field's choices exactly once, first to last. It returns the field, and every reply lists them in that order from then on |
| `POST /records`, `PATCH /records/:id` | `values`, by field name. A date is `YYYY-MM-DD`, a choice or a person is a name, and null empties a field |
| `GET /records/:id`, `DELETE /records/:id` | |
| `POST /views`, `PUT /views/:id` | `name`, and optionally `is_shared`, `filter`, `group`, `sort` |
| `GET /views` (paged), `GET /views/:id`, `DELETE /views/:id` | Your own views, and those that are shared |
| `POST /views/:id/visits` | Opens the view, and returns the visit's `number` |
| `GET /views/:id/visits` | Your `visits`, newest first, and your `mark`, or null |
| `GET /views/:id/visits/:number/records` (paged) | The view as it stood at that visit |
| `GET /views/:id/visits/:number/changes` (paged) | What changed since the mark that you had when you opened it, or if you had none, since your visit before. `?since=N` starts from visit N instead |
| `PUT /views/:id/mark` | `visit`, the number of a visit that's kept. It says that you've read the view as it stood then, and returns your `mark`, which only moves forward |
| `DELETE /views/:id/mark` | Stops following the view |
| `GET /inbox` (paged) | The `views` that you follow, which are those that you have a mark on, in the order of `GET /views` |

A paged route takes `?limit=` (50, at most 200) and `?from=`, which is the `next` of the page before.

**A filter** is `{"all": [filters]}`, `{"any": [filters]}`, `{"not": filter}` or `{"field", "op", "value"}`:

| `op` | For | `value` |
|-|-|-|
| `is_empty` | any field | none |
| `is_me` | a person | none. It means whoever is reading, even in a shared view |
| `contains` | text | text, in either case |
| `equal` | any field | a value of the field's kind |
| `less_than`, `at_most`, `greater_than`, `at_least` | a number or a date | the same |

A date can also be compared with `today`, `this_week` or `this_month`, with an optional offset in the same unit. So `equal` `this_week+1` is next week, and `less_than` `today` is overdue.

**A group** is `{"field"}`. For a date, add `"by": "urgency"` to get the groups `overdue`, `today`, `this_week` and `later`. **A sort** is a list of `{"field", "descending"}`. Choices are grouped and sorted in their field's order, as it was when the visit was opened.

**A cause's** `type` is `record_created`, `record_edited`, `record_deleted` or `view_edited`, with `by` and `at`, or `date_changed`, with the `date` that began. On a first visit everything arrives, with the cause `first_visit`. NOTES.md says which edit or date is blamed when there are several.

**An entry in the inbox** has the view's `id`, `name` and `owner`, your `mark`, and the `previous_total`, `arrived`, `left`, `moved` and `total` of the report that you'd get by opening it now. `news` is how many of those changes have a cause other than your own edit of a record or of the view. Creating or deleting a record counts as an edit, and a new day is always news. Reading the inbox makes no visit and changes nothing.

## Limits

**Sizes.** The list can hold 100,000 records, with 16 KiB of text each, and 100 fields, with 200 choices each. Each member can have 200 views, and a view can have 100 filter parts, 16 levels of filter and 5 sort terms. Your last 100 visits to each view are kept, along with any that was your mark when one of those was opened. Numbers are under 10^14, with up to four decimal places. A request's body may have 64 KiB, or 320 KiB for a field or a record.

**Slow reads.** A request gets 504 after 30 s, and when many slow reads run at once, others may get 429.
- A page scans the list, which takes about 0.2 s at 100,000 records, and a second more for each million that have been deleted. A report scans it twice.
- `contains` adds about a second for each 200 MB of text that isn't ASCII, and usually less for ASCII. It's much slower on repetitive text: a filter of 99 parts over 400 MB of 0s and 1s gets 504.
- A report goes back through the edits since each change's cause. If a view or a record has had tens of thousands of edits, ask for a smaller `limit`.
- An inbox of 20 views such as "mine, due this week" takes about a second at 100,000 records. If you've edited all of those records since your marks, it takes three or four, however old the marks are. It takes longer if your views search long texts, have dozens of relative terms or have had many filters, so ask for a smaller `limit` then.
- One slow view fails its whole page of the inbox, for everyone who follows it, and the 504 doesn't say which view it was.

**Memory.** Each edit saves a whole copy of the record, or of all the fields, in memory, and no copy is ever removed. When memory is nearly full, members' writes get 507, including deleting a record and opening a view. Restart with a larger `STET_MEMORY` to go on.

**Accounts.** Nobody can reset a forgotten password, so that member needs a new account under another name. Nobody can remove a disabled member's shared view, not even an administrator, so it stays in everyone's list.

**Text.** `contains` ignores only simple case. So "STRAßE" finds "Straße", but "STRASSE" doesn't, and "café" doesn't find the same word written with a separate accent. A field's name may have invisible characters, so two fields can look alike.

## What's proved and what's tested

All the proofs share these gaps:
- They take the server library's store and sign-in on trust.
- They don't rule out a panic, a timeout, a busy server or full memory. So a request that's "never refused" can still get 504, 429 or 507.
- They use the code's own filters, groups, sorts and calendar. What a filter matches, which group and place a record gets, and which day it is are only tested.
- Except under "Saved data", they're about the functions that the handlers call. It's only tested that a handler reads its request correctly, passes on the real caller, saves what was sent, and writes the right JSON for values and groups.

**Saved data** (src/state.stet). These are proved for every route, and are also checked at each change:
- No route changes a saved version of a record or of the fields, or adds one in the past. The same goes for a view's definitions until the view is deleted.
- Each edit of a record or a view is saved with the id of the member who made it, and the time and day of the change. The time is only proved to within a minute before the store's own, which stands still when the clock is set back a little. That it has their name too, which reports show as `by`, is only tested.
- A new visit is saved with the current revision, time (to within that minute), day and mark, and is never altered. Only its reader adds or drops one, unless the view is deleted.
- While a view exists, each reader's last 100 visits are kept. So is any visit that was the mark when one of those was opened.
- Only its reader sets or deletes a mark, unless the view is deleted. Until it's deleted, a mark only moves forward, to a visit that's kept. Opening a view doesn't move it.
- Only an administrator changes the fields or the order of their choices, and no field or choice is removed, nor a field given another kind. Only its owner changes a view.

The proofs below rely on the facts in src/invariants.stet, such as that a marked visit is always kept. It's proved that a new store has them, and that every route keeps them. They aren't checked at run time, so they don't cover data that something else has edited.

**The order of choices** (src/fields.stet, src/field_routes.stet). Proved:
- Whatever order is saved, the field that a reply gives lists each of its choices exactly once, with its own id and name.
- An order is accepted exactly when it's for a choice field and has each of its ids once. The field then lists them in that order. No id or name changes, nor any other field's order, and a refusal changes nothing.

Only tested: that a choice which is added later goes last, and that groups and sorts follow the order.

**A visit's records** (src/membership.stet, src/visit_routes.stet, src/stability.stet). Proved:
- A visit lists a record exactly when the view's filter at that time matched the record's values at that time, for that reader and day. It lists each once, and sorting neither adds nor loses one.
- A page is never refused while its visit is kept and the reader may see the view. It has the next `limit` of those records, and the right `total`. Following `next` gives each record once.
- Once a page has been served, it's served again just as it was, whatever is saved meanwhile, even a new order of choices, for as long as the visit is kept and the reader may see the view. That covers its records, their order, their values and the fields' names.
- Renaming a field or a choice leaves every view with the same records, in the same groups and order. Adding or renaming one changes no other's id or name (src/fields.stet).
- Saving a new order of choices leaves every view with the same records, in the same groups.

**Reports** (src/reports.stet, src/causes.stet, src/cause_search.stet, src/report_routes.stet, src/stability.stet). Proved:
- A report between two visits that are kept is never refused while the reader may see the view. It starts from `since`, or else the mark that its visit was opened with, or else the visit before.
- The earlier visit's records, plus the arrivals, minus the departures, are exactly the later visit's. Each change is real, no record is reported twice, and no change of group is missed.
- A reply counts all of those changes, so `previous_total + arrived - left = total`. Its pages give each change once, and have the same counts and changes whenever they're read.
- Every change since an earlier visit has a cause. It's a saved edit of that record or that view, or a midnight, between the two visits. It's the last one that brought the record in, took it out or changed its group. If the filter is the same at both visits, that's judged for an arrival or a departure as if the view hadn't been edited between them, and likewise for the grouping and a move. Otherwise, and for a record's edits, undoing an edit can take the blame from an earlier one. If the clock was set back, going back a day counts as a midnight.
- The reply names that cause: whether it was the record or the view, with its `by` and `at`, or else its `date`.

Only tested: whether a record's edit is called a creation, an edit or a deletion, the `fields` that it lists, the values and groups shown with a change (including `from_group`), `first_visit`, and that a report's text is the same each time.

**Marks and the inbox** (src/marks.stet, src/tallies.stet, src/inbox_routes.stet, src/stability.stet). Proved:
- Any visit that's kept can be marked, and the later of it and the old mark then stands. Setting or deleting a mark changes nothing else that's saved, so it alters no visit and drops none. What's proved above about serving a page or a report again holds whatever becomes of the mark.
- Each entry in an inbox is a view that the reader may see and has marked, with their own mark.
- If they open that view at that same moment, its report starts from that mark, and has the entry's `previous_total`, `arrived`, `left`, `moved` and `total`.

Only tested: `news`, that an inbox and a visit at the same moment have the same day, that the inbox leaves out no followed view, its order and paging, and that old visits are dropped.

**Private views** (src/privacy.stet, src/view_routes.stet, src/visits.stet). Proved:
- A request about someone else's private view is refused just as if there were no such view. That covers reading, replacing, deleting and opening it, and your own visits, pages, reports and mark.
- `GET /views` lists only your own views and shared ones.
- Whoever may see a view can open it, and its owner can replace or delete it.

It's only tested that no other reply tells you:
- That someone else's view was created, edited or visited, for as long as it stays private.
- Whether a shared view that's gone was made private or deleted.
- That someone else looked at a shared view, or moved or deleted their mark on it.

Nothing checks what a reply's timing gives away. Once a view is shared again, its reports can show something of its private time (NOTES.md).

**Also only tested:**
- Accounts, races, crashes and disk faults.
- That deleting a view takes little time, however much it was used, and that its visits, marks and definitions are then removed in the background.
- That a read's memory doesn't grow with the history (src/long_history.tests), and that the largest filters are read in time on ordinary text.
- That an inbox is counted in time with an old mark, a long filter or many saves of a sort (src/inbox_speed.tests).

src/main.tests compares pages, reports, causes and inboxes with an independent model, src/cause_search.tests compares causes with another whose clock can go back, and the scripts in test/ run the built server with a full list. slow/delete_view.py takes a few minutes, so run it by hand.
