# Saved Views That Remember

An HTTP service for one shared list of records. Administrators define its fields. Members save views with filters, groups and sort orders, including terms such as "mine" and "due this week". A reader pages through a view as it stood when they opened it. When they return, they get the records that arrived, left or changed group, each with the edit or the date that's responsible.

## Running it

    stet build
    ADMIN_NAME=root ADMIN_PASSWORD='a long password' tmp/main

`ADMIN_NAME` and `ADMIN_PASSWORD` add the first administrator. The other settings are `HOST` (127.0.0.1), `PORT` (8080), `DATA`, the folder for its data (data), and `TIME_ZONE`, which says when a day begins (UTC).

In another shell:

    field() { python3 -c "import json, sys; print(json.load(sys.stdin)['$1'])"; }
    api() { curl -s -X "$1" "127.0.0.1:8080$2" -H "Authorization: Bearer $TOKEN" ${3:+--json "$3"}; echo; }
    TOKEN=$(curl -s 127.0.0.1:8080/login --json '{"name": "root", "password": "a long password"}' | field token)

    api POST /fields '{"name": "Owner", "kind": "person"}'
    api POST /fields '{"name": "Status", "kind": "choice", "choices": ["Open", "Done"]}'
    RECORD=$(api POST /records '{"values": {"Owner": "root", "Status": "Open"}}' | field id)
    VIEW=$(api POST /views '{"name": "Mine", "filter": {"field": "Owner", "op": "is_me"}, "group": {"field": "Status"}}' | field id)

    api POST /views/$VIEW/visits
    api GET /views/$VIEW/visits/1/records
    api PATCH /records/$RECORD '{"values": {"Status": "Done"}}'
    api POST /views/$VIEW/visits
    api GET /views/$VIEW/visits/2/changes

The last reply is like this:

    {"since": 1, "previous_total": 1, "arrived": 0, "left": 0, "moved": 1, "total": 1, "next": null,
     "changes": [{
       "change": "moved",
       "record": {"id": "…", "group": {"field": "Status", "value": "Done"}, "values": {"Owner": "root", "Status": "Done"}},
       "from_group": {"field": "Status", "value": "Open"},
       "cause": {"type": "record_edited", "by": "root", "at": "…", "fields": [{"field": "Status", "from": "Open", "to": "Done"}]}}]}

## Routes

All but `/login` and `/healthz` need a token. An error is `{"error", "message"}`, with the `"field"` at fault if there is one. To retry a write safely, send an `Idempotency-Key` header.

| Route | Body, and notes |
|-|-|
| `POST /login`, `POST /logout` | `name`, `password` |
| `POST /me/password` | `old_password`, `new_password`. It returns a new token |
| `GET /members`, `GET /fields` | |
| `POST /members` (admin) | `name`, `password` |
| `PATCH /members/:id` (admin) | `is_admin`, `is_disabled` |
| `POST /fields` (admin) | `name`, `kind` (`text`, `number`, `date`, `choice` or `person`), `choices` |
| `PATCH /fields/:id`, `POST /fields/:id/choices`, `PATCH /fields/:id/choices/:choice` (admin) | `name` |
| `POST /records`, `PATCH /records/:id` | `values`, by field name. A date is `YYYY-MM-DD`, a choice or a person is a name, and null empties a field |
| `GET /records/:id`, `DELETE /records/:id` | |
| `POST /views`, `PUT /views/:id` | `name`, and optionally `is_shared`, `filter`, `group`, `sort` |
| `GET /views` (paged), `GET /views/:id`, `DELETE /views/:id` | Your own views, and those that are shared |
| `POST /views/:id/visits` | Opens the view, and returns the visit's `number` |
| `GET /views/:id/visits` | Your visits, newest first |
| `GET /views/:id/visits/:number/records` (paged) | The view as it stood at that visit |
| `GET /views/:id/visits/:number/changes` (paged) | What changed since your visit before, or since visit `?since=N` |

A paged route takes `?limit=` (50, at most 200) and `?from=`, which is the `next` of the page before.

**A filter** is `{"all": [filters]}`, `{"any": [filters]}`, `{"not": filter}` or `{"field", "op", "value"}`:

| `op` | For | `value` |
|-|-|-|
| `is_empty` | any field | none |
| `is_me` | a person | none. It means whoever is reading, even in a shared view |
| `contains` | text | text, in either case |
| `equal` | any field | a value of the field's kind |
| `less_than`, `at_most`, `greater_than`, `at_least` | a number or a date | the same |

A date can also be compared with `today`, `this_week` or `this_month`, with an optional offset in the same unit. So `equal` `this_week+1` is next week, and `less_than` `today` is overdue.

**A group** is `{"field"}`. For a date, add `"by": "urgency"` to get the groups `overdue`, `today`, `this_week` and `later`. **A sort** is a list of `{"field", "descending"}`.

**A cause's** `type` is `record_created`, `record_edited`, `record_deleted` or `view_edited`, with `by` and `at`, or `date_changed`, with the `date` that began. On a first visit everything arrives, with the cause `first_visit`.

**Limits.** 100,000 records, with 16 KiB of text each; 100 fields, with 200 choices each; 200 views for each member, with 100 filter parts, 16 levels and 5 sort terms each; and the last 100 visits of each reader to each view. Numbers are under 10^14, with up to four decimal places. Each page scans the list, which takes about 0.2 s at 100,000 records. Every version of every record is kept in memory, and writes get 507 when that's nearly full.

## What's proved and what's tested

The proofs take the server library's store and sign-in on trust.

Proved:
- No route changes a saved version of a record or of the fields, or adds one in the past. The same goes for a view's definitions until the view is deleted. A saved visit is never altered.
- Whether a record is in a visit, and its values and group there, depend only on the reader, the visit's day, and the versions of that record and that view up to the visit. So later edits and renames can't change them.
- A visit lists no record twice, and sorting neither adds nor loses one. Following `next` through a list gives each item once, in order.
- Comparing two visits' records gives arrivals and departures such that the earlier records, plus the arrivals, minus the departures, are exactly the later ones. Each change that it lists is real, and it misses no change of group.
- Only an administrator changes the fields, and no field or choice is removed, nor a field given another kind. Only its owner changes a view. Only its reader adds or drops a visit, until the view is deleted. Each edit of a record or a view is saved with the id of the member who made it.
- Looking up a view, or a visit to it, fails unless the view is the reader's own or is shared.

Checked at run time: the step that a report blames did change whether the record matched, or its group.

Only tested:
- What each filter, group and sort means, that the scan reaches every record, and that a visit is in the same order for each of its pages.
- That every change has a cause, and that it's the last one that made the difference.
- That the routes join the proved parts correctly and write the right JSON, and that `GET /views` hides private views.
- Accounts, races, crashes and disk faults.

src/main.tests compares pages, reports and causes with an independent model, and test/run.py runs the built server with a full list.
