# School trip consent service

This service keeps track of guardians' consent and of staff cover for a school's trips. It's an HTTP
service, and keeps its data in Postgres.

A leader splits a trip's pupils into subgroups, schedules each subgroup's activities in slots, and assigns
adults to those. Guardians consent for their own children. An administrator approves the trip once every
pupil has consent and every slot has enough adults. When the plan changes, the service voids the consent of
just the pupils whose own day is different, and checks the trip again.

## Trying it

You need `stet`, Postgres 14 or later, `curl` and `openssl`. Run all of these in one bash shell, from the
project's top. First build the program, and start it on a new development database.

    stet build
    export ADMIN_TOKEN=$(openssl rand -hex 16)   # the first administrator's token
    DATA=$(mktemp -d) kit/bin/with-database tmp/main > server.log 2>&1 &
    SERVER=$!
    curl -s --retry 30 --retry-delay 1 --retry-connrefused 127.0.0.1:8080/healthz; echo

    api() { curl -s -X "$2" "127.0.0.1:8080$3" -H "Authorization: Bearer $1" ${4:+--json "$4"}; echo; }
    token() { sed 's/.*"token":"\([^"]*\)".*/\1/'; }

The administrator sets up the school. Gail is Ann's guardian, and Hal is Bo's.

    LEE=$(api $ADMIN_TOKEN POST /accounts '{"name":"Lee","role":"leader"}' | token)      # account 2
    SAM=$(api $ADMIN_TOKEN POST /accounts '{"name":"Sam","role":"staff"}' | token)       # account 3
    GAIL=$(api $ADMIN_TOKEN POST /accounts '{"name":"Gail","role":"guardian"}' | token)  # account 4
    HAL=$(api $ADMIN_TOKEN POST /accounts '{"name":"Hal","role":"guardian"}' | token)    # account 5
    api $ADMIN_TOKEN POST /pupils '{"name":"Ann"}'   # pupil 1
    api $ADMIN_TOKEN POST /pupils '{"name":"Bo"}'    # pupil 2
    api $ADMIN_TOKEN PUT /pupils/1/guardians/4
    api $ADMIN_TOKEN PUT /pupils/2/guardians/5
    api $ADMIN_TOKEN PUT /activity-kinds/walk '{"pupils_per_adult":8}'

Lee plans a trip, on which Ann's subgroup walks with Lee, and Bo's with Sam.

    walk() {
      echo '{"kind":"walk","title":"Tour","place":"'"$1"'",
        "starts_at":"2099-06-01T09:00:00Z","ends_at":"2099-06-01T11:00:00Z"}'
    }

    api $LEE POST /trips '{"title":"Zoo"}'
    api $LEE POST /trips/1/subgroups '{"name":"Red"}'
    api $LEE POST /trips/1/subgroups '{"name":"Blue"}'
    api $LEE POST /trips/1/subgroups/1/slots "$(walk Aviary)"
    api $LEE POST /trips/1/subgroups/2/slots "$(walk Aquarium)"
    api $LEE PUT /trips/1/pupils/1 '{"subgroup_id":1}'
    api $LEE PUT /trips/1/pupils/2 '{"subgroup_id":2}'
    api $ADMIN_TOKEN GET /trips/1/readiness   # Both lack consent, and both slots are short of adults.
    api $LEE PUT /trips/1/slots/1/adults/2
    api $LEE PUT /trips/1/slots/2/adults/3
    api $SAM GET /duties

Each guardian consents to the version of the day that they're shown, and the administrator approves.

    api $GAIL GET /children/1/trips/1   # "day_version":1
    api $GAIL POST /children/1/trips/1/answers '{"decision":"consent","day_version":1}'
    api $HAL POST /children/2/trips/1/answers '{"decision":"consent","day_version":1}'
    api $ADMIN_TOKEN POST /trips/1/approval '{"revision":8}'
    api $ADMIN_TOKEN GET /trips/1/readiness   # "is_approved":true

Now Lee sends Red somewhere else. That voids Ann's consent and ends the approval, but Bo's consent stands.

    api $LEE PUT /trips/1/slots/1 "$(walk Cliffs)"   # "affected_pupil_ids":[1], "is_approved":false
    api $GAIL GET /children/1/trips/1                # "consent":"voided"
    api $HAL GET /children/2/trips/1                 # "consent":"valid"

    kill $SERVER

## Running it for a school

Run tmp/main with `DATABASE_URL` and an `ADMIN_TOKEN` of at least 16 bytes. Set `HOST`, `PORT` and `HOSTS`
(the names that it answers to) as needed. It creates its tables, and several copies can share them.

To upgrade from a build without the migration `create_attendance`, stop that build's copies first.
They can't read the slots after it, and won't start again.

## Routes

Every route but `GET /healthz` takes `Authorization: Bearer TOKEN`. An account's role is `admin`,
`leader`, `staff` or `guardian`. An administrator can do all that a leader can, on any trip, and a
leader all that staff can. Only a guardian can answer for a child.

| Who | Route | Body, or what it gives |
|-|-|-|
| Administrator | `POST /accounts` | `name`, `role`. Gives the `id` and the `token` |
| | `GET /accounts/:id` | The `id`, `name`, `role` and `is_closed` of any account, open or closed |
| | `POST /accounts/:id/token` | Gives a new token, which ends the last |
| | `DELETE /accounts/:id` | Closes the account |
| | `POST /pupils` | `name` |
| | `PUT`, `DELETE /pupils/:id/guardians/:account` | `DELETE` also takes a closed account, which sets its refusals and past consents aside. A pupil's past answers give the id of whoever refused |
| | `PUT /activity-kinds/:kind` | `pupils_per_adult`. A kind is small letters, digits and hyphens |
| | `POST /trips/:id/approval` | `revision`, from the readiness that they looked at |
| Leader | `GET /accounts`, `/pupils`, `/activity-kinds`, `/trips` | Lists |
| | `POST /trips` | `title` |
| The trip's leader | `GET /trips/:id` | Its subgroups, pupils and slots |
| | `GET /trips/:id/readiness` | See below |
| | `POST /trips/:id/subgroups` | `name` |
| | `DELETE /trips/:id/subgroups/:subgroup` | |
| | `PUT`, `DELETE /trips/:id/pupils/:pupil` | `subgroup_id`, to add or move the pupil |
| | `POST /trips/:id/subgroups/:subgroup/slots` | `starts_at`, `ends_at`, `kind`, `title`, `place` |
| | `PUT`, `DELETE /trips/:id/slots/:slot` | The same, to replace it. Both apply to all of its subgroups |
| | `PUT`, `DELETE /trips/:id/slots/:slot/subgroups/:subgroup` | The subgroup joins the slot, or leaves it |
| | `PUT`, `DELETE /trips/:id/slots/:slot/adults/:account` | |
| | `PUT /trips/:id/start` | `starts_at`, the new start of its earliest slot. Every slot moves by the same amount |
| | `GET /trips/:id/pupils/:pupil/answers` | Every past answer, with the day that it was about |
| | `POST /trips/:id/cancellation` | |
| Staff | `GET /duties` | Their own slots |
| Guardian | `GET /children`, `/children/:id/trips` | Lists |
| | `GET /children/:id/trips/:trip` | The child's `day`, its `day_version`, and their `consent` |
| | `POST /children/:id/trips/:trip/answers` | `decision` (`consent` or `refuse`), and `day_version` to consent |
| | `GET /children/:id/trips/:trip/answers` | Their own past answers |

Subgroups can share a slot, which then needs adults for all of their pupils together. It's listed once,
with its `subgroup_ids` in ascending order, and the lowest as `subgroup_id`. A subgroup that joins a
slot leaves its own exact copy in the same change. That's called a merge, and its families aren't asked again.

Moving a trip's start is one change to its plan. Each slot keeps its id, kind, title, place, subgroups and
adults, except for any closed account that NOTES.md says it loses.

A readiness has `revision`, `is_ready`, `is_approved`, `is_canceled`, and four lists:
- `lacking_consent` has each such pupil, and whether theirs is `unanswered`, `refused` or `voided`.
- `short_of_adults` has each such slot, with its subgroups, its times, the adults needed and counted,
  and any who are double-booked. Its `clashing_trip_ids` are the other trips, not canceled, on which
  any of its adults is due during it, in ascending order. Nothing else is shown of those trips.
- `unscheduled_pupil_ids` has the pupils whose subgroup has no slots.
- `gaps` has each stretch of the trip that a subgroup with pupils and a slot spends in no slot, whether
  before its first, between two or after its last. Each has `subgroup_id`, `starts_at` and `ends_at`, and
  they're ordered by start and then subgroup. The trip runs from the earliest start to the latest end of
  all its slots, with pupils or without.

Nobody is assigned during a gap, yet it doesn't stop readiness or approval, since pupils may be at home
between days. **The administrator must judge each gap before approving.**

A change to a plan replies with its `affected_pupil_ids` and the new `readiness`. A list has `items`
and `next`, which is the `?after=` for its next page, and `?limit=` asks for a shorter one. A write may
carry an `Idempotency-Key`. Times are RFC 3339, and a slot's must be in the years 0001 to 9999, in UTC.
NOTES.md has the finer rules.

## Limits

- A pupil may be on two trips at once. Each trip asks for its own consent, and nothing compares them.
- A refusal doesn't pass to a trip that's made again. If a trip is canceled and a new one has the same
  day, another guardian's consent is enough for it, and its readiness shows nothing of the refusal.
- One leader's draft can stop another's approved trip. It's enough to assign one of that trip's adults to
  an overlapping slot, even for a subgroup with no pupils, and then the draft's own readiness shows no clash.
- No history of a plan is kept. A leader can change who supervised a past slot, and no route shows who
  had been there, or that a trip was once approved. Only an answer keeps the day that it was about.
- A closed account can count on a date that it never worked, if its trip is moved to some other date that's
  still before the closing.
- Guardians aren't shown whether a trip is approved, or that their child was taken off it. They then get
  404, as for a trip that never existed.
- An administrator is trusted with guardians' tokens. They can issue one and answer with it, even to lift
  a refusal, and the answer is recorded as the guardian's.
- Callers aren't rate limited. A leader can add any number of trips, and each write with a new
  `Idempotency-Key` is kept for a day, so anyone with a token could fill the database's disk.

## How long it takes

On a trip of the largest size that NOTES.md allows, most requests take under a second. These are the slow
cases, which are measured by the scripts in test/ and slow/ or by hand.

| Job | Time |
|-|-|
| A readiness, when 100 of the largest trips all clash, even at 500,000 separate times | 2 to 4 s |
| A readiness, when each of its 1,000 slots names 4,000 other trips | 15 to 25 s |
| Moving 1,000 slots that are spread over 100 subgroups | 1 to 2 s |
| Moving 1,000 slots that are all one subgroup's, with the longest titles and places | 8 to 17 s |
| The same, among dozens of other trips that large | Up to 29 s, or 23 s with short texts |
| The migration `create_attendance`, on 100,000 slots | About 20 s |

Moving one subgroup's slots is slow because the database checks that whole day again for each slot. Writes
to other trips can wait for most of that time. A request has 30 s, and such a move can run out of it while
the trip's guardians are answering. It then gets 503 and changes nothing, and an answer can get 503 too.

## What's proved, and what isn't

`stet prove --thorough` proves the claims, and `stet test --thorough --scripts` runs the tests.

### Proved
These rules are proved for any plan, answers and duties on other trips. Reading those from the database,
and saving or sending the result, are only tested, apart from the checks in the next section.
- A change affects exactly the pupils who joined the trip or whose activities differ, shared ones
  included. Who else is on the trip makes no difference.
- Putting a pupil's activities in other slots, or sharing them, doesn't affect that pupil. It's only
  tested that slots are read in order of time, which this needs, and that a merge, or another subgroup's
  joining or leaving, keeps the pupil's activities.
- Consent is valid exactly when a guardian consented to the current version of that pupil's day,
  and none refuses.
- A slot is reported short exactly when it has too few adults for the pupils of all its subgroups
  together. Each adult counts once, and not at all if they're due in another slot during it.
- A short slot is listed once, with the right subgroups, times, counts and double-booked adults. The
  order of its subgroups is only tested.
- If other trips were found to clash with a short slot, it names just those. Finding them is only
  tested, as is that a slot with no clash names none.
- A trip is ready exactly when it has pupils and isn't canceled, each pupil has valid consent and a
  slot, and no slot is short. It's approved exactly while it's ready and at the approved revision.
- A readiness lists just the pupils who lack consent, each with the true reason, and just those who
  have no slot. Its `revision` and `is_canceled` are the trip's.
- Its gaps are exactly the stretches before, between and after the slots of subgroups that have pupils,
  in order. So while a trip runs, a pupil who has a slot is always in a slot or a listed gap. That each
  gap is listed just once is only tested.
- A move keeps each slot's length and the time between any two, and gives the earliest slot the start
  that was asked for. New times are worked out exactly when the trip has slots, and every start and end
  would be in the years 0001 to 9999.
- The times that are sent for a slot pass their check exactly when both are in those years, and the start
  is before the end. That adding and replacing a slot go through that check is only tested, as is which
  field the error names.

These are proved of the routes:
- A guardian's routes, under `/children`, read a child's trips, day or answers, or save an answer, only
  after the same request has found that the caller is that child's guardian. That also holds for any
  route that's added to them, in src/families.stet.
- A guardian is let in to a child exactly when one of the guardianships that were read links the two.
  Other people's make no difference, even to the words of the error.
- The route that takes an answer saves only the decision that was sent, and consent only to the
  `day_version` that was named.
- The route that approves saves only the revision that was named, after a readiness for it said ready.

**That a guardian is kept out of the staff's routes, which show every family's children, is only tested.**
So are signing in, and that only an administrator can approve. No proof knows which rows an SQL
statement finds or changes.

### Checked as it runs
Each row that's read for a guardian says whose it is, and if any is another family's, the request
fails with 500. That trusts each query to label its rows truly.

The database checks these at every commit, and rolls back one that would break them:
- A pupil's `day_version` rises by one when their day changes or they rejoin, and at no other time.
- A trip's `revision` rises by one when its subgroups, pupils, slots or adults change, and at no other
  time. Only the current revision can be approved, and a canceled trip can't be revived or changed.
- A new answer is from the open account of one of the pupil's guardians, names the current version of
  their day, and holds that very day. Answers from before these checks were added aren't rechecked.
- When a guardianship ends, no trip that the pupil is on and that guardian refuses keeps its approval.
- No answer is altered or deleted, every slot has a subgroup, and no subgroup is in two slots at once.

### Only tested
- The SQL loads the right plan, finds each guardian's latest answer and finds the duties that clash with
  another trip, and each reply has the right JSON. These are compared with a plain model, through long
  histories of every kind of change.
- A closed account's refusal stands, its consent stands just for a day that had ended, and it stays in the
  right slots. The model has guardians who leave, and accounts closed before, during and after their days
  and slots.
- Joining, leaving and merging are refused when they should be, remove the right slots, and leave their
  adults in the right places.
- Moving a trip moves every slot or changes nothing, whatever fails or races with it, and drops the right
  closed accounts.
- A valid answer or change is accepted and saved.
- No whole reply to a guardian depends on another family or on who shares a slot, and a guardian doesn't
  see the other guardians' answers. Scenes are played with and without a secret, and their replies compared.
  Timing isn't compared, and ids are given in order, so they hint at how many pupils and trips there are.
- Each staff route takes just the roles that it should, and a leader reaches only their own trips.
- Every route refuses a token that ended while the request was arriving.
- The rules hold through races and injected faults, and an older build's data still works after an upgrade.
- Two real copies of the server cope with the largest trips, with 500,000 clashes and with a school that
  has thousands of trips. The scripts in slow/ try more, and are run by hand.
