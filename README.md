# Saved Views That Remember

This is an HTTP service for a team that works through one shared list, such as its tasks or tickets. It tells each member what has changed in their own slice of that list.

Administrators define the list's fields. Members save *views*, which filter, group and sort the records, and can use terms such as "mine" and "due this week". Each time that you open a view is a *visit*, and its pages show the view as it stood then, whatever is edited meanwhile. A visit's *report* lists the records that have arrived, left or changed group since you last looked, each with the edit or the date that caused it. If you *mark* a visit as read, your reports start from there, and your *inbox* counts what has happened since.

## Running it

Build the server, and start it:

    stet build
    ADMIN_NAME=root ADMIN_PASSWORD='a long password' tmp/main

`ADMIN_NAME` and `ADMIN_PASSWORD` add the first administrator. The server listens on `HOST` (127.0.0.1) and `PORT` (8080), and keeps its data in the folder `DATA` (data). `TIME_ZONE` (UTC) says when a day begins, for everyone.

In another shell, define three helpers, which need curl and Python. Then log in, and add two fields and a colleague:

    field() { python3 -c "import json, sys; print(json.load(sys.stdin)['$1'])"; }
    log_in() { curl -s 127.0.0.1:8080/login --json "{\"name\": \"$1\", \"password\": \"$2\"}" | field token; }
    api() { curl -s -X "$2" "127.0.0.1:8080$3" -H "Authorization: Bearer $1" ${4:+--json "$4"}; echo; }

    ROOT=$(log_in root 'a long password')
    api $ROOT POST /fields '{"name": "Owner", "kind": "person"}'
    api $ROOT POST /fields '{"name": "Status", "kind": "choice", "choices": ["Open", "Done"]}'
    api $ROOT POST /members '{"name": "bo", "password": "another long password"}'
    BO=$(log_in bo 'another long password')

Add a record, and save a view of your own records. Open the view, read its first page, and mark that visit as read:

    RECORD=$(api $ROOT POST /records '{"values": {"Owner": "root", "Status": "Open"}}' | field id)
    VIEW=$(api $ROOT POST /views '{"name": "Mine", "filter": {"field": "Owner", "op": "is_me"}, "group": {"field": "Status"}}' | field id)
    api $ROOT POST /views/$VIEW/visits
    api $ROOT GET /views/$VIEW/visits/1/records
    api $ROOT PUT /views/$VIEW/mark '{"visit": 1}'

Now let Bo finish the record, and read your inbox:

    api $BO PATCH /records/$RECORD '{"values": {"Status": "Done"}}'
    api $ROOT GET /inbox

It says that one record has moved, and that this is news to you:

    {"views": [{"id": "…", "name": "Mine", "owner": "root", "mark": 1,
                "previous_total": 1, "arrived": 0, "left": 0, "moved": 1, "total": 1, "news": 1}],
     "next": null}

Open the view again, and read that visit's report:

    api $ROOT POST /views/$VIEW/visits
    api $ROOT GET /views/$VIEW/visits/2/changes

It says which record moved, and why:

    {"since": 1, "previous_total": 1, "arrived": 0, "left": 0, "moved": 1, "total": 1,
     "changes": [{
       "change": "moved",
       "record": {"id": "…", "group": {"field": "Status", "value": "Done"}, "values": {"Owner": "root", "Status": "Done"}},
       "from_group": {"field": "Status", "value": "Open"},
       "cause": {"type": "record_edited", "by": "bo", "at": "…", "fields": [{"field": "Status", "from": "Open", "to": "Done"}]}}],
     "next": null}

Mark the second visit, and the inbox's `moved` and `news` go back to 0:

    api $ROOT PUT /views/$VIEW/mark '{"visit": 2}'
    api $ROOT GET /inbox

## Routes

All but `/login` and `/healthz` need a token. An error is `{"error", "message"}`, with the `"field"` at fault if there is one. To retry a write safely, send an `Idempotency-Key` header.

| Route | Body, and notes |
|-|-|
| `POST /login`, `POST /logout` | `name`, `password` |
| `POST /me/password` | `old_password`, `new_password`. It returns a new token |
| `GET /members`, `GET /fields` | |
| `POST /members` (admin) | `name`, `password` |
| `PATCH /members/:id` (admin) | `is_admin`, `is_disabled` |
| `POST /fields` (admin) | `name`, `kind` (`text`, `number`, `date`, `choice` or `person`), `choices` |
| `PATCH /fields/:id`, `POST /fields/:id/choices`, `PATCH /fields/:id/choices/:choice` (admin) | `name` |
| `PUT /fields/:id/order` (admin) | `choices`, the id of each of a choice field's choices exactly once, first to last. It returns the field, and every reply lists them in that order from then on |
| `POST /records`, `PATCH /records/:id` | `values`, by field name. A date is `YYYY-MM-DD`, a choice or a person is a name, and null empties a field |
| `GET /records/:id`, `DELETE /records/:id` | |
| `POST /views`, `PUT /views/:id` | `name`, and optionally `is_shared`, `filter`, `group`, `sort` |
| `GET /views` (paged), `GET /views/:id`, `DELETE /views/:id` | Your own views, and those that are shared |
| `POST /views/:id/visits` | Opens the view, and returns the visit's `number` |
| `GET /views/:id/visits` | Your `visits`, newest first, and your `mark`, or null |
| `GET /views/:id/visits/:number/records` (paged) | The view as it stood at that visit |
| `GET /views/:id/visits/:number/changes` (paged) | What changed since the mark that you had when you opened it, or if you had none, since your visit before. `?since=N` starts from visit N instead |
| `PUT /views/:id/mark` | `visit`, the number of a visit that's kept. It says that you've read the view as it stood then, and returns your `mark`, which only moves forward |
| `DELETE /views/:id/mark` | Stops following the view |
| `GET /inbox` (paged) | The `views` that you follow, which are those that you have a mark on, in the order of `GET /views` |

A paged route takes `?limit=` (50, at most 200) and `?from=`, which is the `next` of the page before.

**A filter** is `{"all": [filters]}`, `{"any": [filters]}`, `{"not": filter}` or `{"field", "op", "value"}`:

| `op` | For | `value` |
|-|-|-|
| `is_empty` | any field | none |
| `is_me` | a person | none. It means whoever is reading, even in a shared view |
| `contains` | text | text, in either case |
| `equal` | any field | a value of the field's kind |
| `less_than`, `at_most`, `greater_than`, `at_least` | a number or a date | the same |

A date can also be compared with `today`, `this_week` or `this_month`, with an optional offset in the same unit. So `equal` `this_week+1` is next week, and `less_than` `today` is overdue.

**A group** is `{"field"}`. For a date, add `"by": "urgency"` to get the groups `overdue`, `today`, `this_week` and `later`. **A sort** is a list of `{"field", "descending"}`. Choices are grouped and sorted in their field's order, as it was when the visit was opened.

**A cause's** `type` is `record_created`, `record_edited`, `record_deleted` or `view_edited`, with `by` and `at`, or `date_changed`, with the `date` that began. On a first visit everything arrives, with the cause `first_visit`. NOTES.md says which edit or date is blamed when there are several.

**An entry in the inbox** has the view's `id`, `name` and `owner`, your `mark`, and the `previous_total`, `arrived`, `left`, `moved` and `total` of the report that you'd get by opening it now. `news` is how many of those changes have a cause other than your own edit of a record or of the view. Creating or deleting a record counts as an edit, and a new day is always news. Reading the inbox makes no visit and changes nothing.

## Limits

**Sizes.** The list can hold 100,000 records, with 16 KiB of text each, and 100 fields, with 200 choices each. Each member can have 200 views, and a view can have 100 filter parts, 16 levels of filter and 5 sort terms. Your last 100 visits to each view are kept, along with any that was your mark when one of those was opened. Numbers are under 10^14, with up to four decimal places. A request's body may have 64 KiB, or 320 KiB for a field or a record.

**Slow reads.** A request gets 504 after 30 s, and when many slow reads run at once, others may get 429.
- A page scans the list, which takes about 0.2 s at 100,000 records, and a second more for each million that have been deleted. A report scans it twice.
- `contains` adds about a second for each 200 MB of text that isn't ASCII, and usually less for ASCII. It's much slower on repetitive text: a filter of 99 parts over 400 MB of 0s and 1s gets 504.
- A report goes back through the edits since each change's cause. If a view or a record has had tens of thousands of edits, ask for a smaller `limit`.
- An inbox of 20 views such as "mine, due this week" takes about a second at 100,000 records. If you've edited all of those records since your marks, it takes three or four, however old the marks are. It takes longer if your views search long texts, have dozens of relative terms or have had many filters, so ask for a smaller `limit` then.
- One slow view fails its whole page of the inbox, for everyone who follows it, and the 504 doesn't say which view it was.

**Memory.** Each edit saves a whole copy of the record, or of all the fields, in memory, and no copy is ever removed. When memory is nearly full, members' writes get 507, including deleting a record and opening a view. Restart with a larger `STET_MEMORY` to go on.

**Accounts.** Nobody can reset a forgotten password, so that member needs a new account under another name. Nobody can remove a disabled member's shared view, not even an administrator, so it stays in everyone's list.

**Text.** `contains` ignores only simple case. So "STRAßE" finds "Straße", but "STRASSE" doesn't, and "café" doesn't find the same word written with a separate accent. A field's name may have invisible characters, so two fields can look alike.

## What's proved and what's tested

These are proved:
- **Pages.** A visit lists exactly the records that matched when it was opened, and following `next` gives each of them once. A page stays the same whatever is saved later, while the visit is kept and you may see the view.
- **Reports.** The earlier visit's records, plus the arrivals, minus the departures, are exactly the later visit's. No change is made up, missed or listed twice.
- **Causes.** Each change since an earlier visit is blamed on the edit or midnight that last made the difference, as NOTES.md defines that.
- **The inbox.** It has only views that you may see and have marked. Apart from `news`, an entry has the counts of the report that you'd get by opening the view on the same day, with nothing saved in between.
- **Marks.** A mark only moves forward until it's deleted. While the view exists, your marked visit and your last 100 are kept.
- **Fields.** Renaming a field or a choice, or putting choices in order, changes no view's records or groups. A field always lists each of its choices once.
- **Access.** A request about someone else's private view is refused just as if there were no such view, and `GET /views` leaves it out. Only its owner changes a view, and only an administrator changes the fields. Nobody else changes your visits or marks, except by deleting the view.
- **History.** No route alters a saved version of a record, of the fields or of a view that still exists.

The proofs trust the server library's store and sign-in, and assume that nothing else has edited the data. They don't rule out a panic, a timeout, a busy server or full memory.

These are only tested, mostly on a simulated server, and partly against an independent model:
- What a filter matches, which group and place a record gets, and which day it is. The proofs use the code's own answers to those.
- That each handler reads its request correctly, passes on the real caller, saves what was sent and writes the right JSON.
- The values and groups that a report shows, whether it calls an edit a creation or a deletion, the `fields` and the member's name in a cause, and `first_visit`.
- The inbox's `news`, its order and paging, and that it leaves out no view that you follow.
- That no other reply gives away a private view, or someone else's visits and marks. Nothing checks what a reply's timing gives away.
- Accounts, races, crashes and disk faults, and that old visits and deleted views' data are removed.
- Speed and memory. The scripts in test/ run the built server with a full list.

To check all of this, run `stet prove --thorough` and `stet test --thorough --scripts`.
