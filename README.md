# Brightness Estimate Logbook

This is an HTTP service for amateur astronomers who follow variable stars. An observer judges how far
a star's brightness lies between two steady *comparison stars* on a chart, and the logbook turns that
report into a *magnitude*, where a larger number is fainter. An observer who can't see the star
reports that it was fainter than one of them. Anyone who is signed in can read each night's average.

Reviewers publish the charts. When they revise one, its estimates and their averages follow at once,
while each original report and its first magnitude stay as they were. Observers can withdraw or
correct their mistakes, and reviewers can flag doubtful reports and rename comparison stars.

## Running it
You need `stet`, `openssl` and `curl` 7.82 or later. The file tokens.txt lists the users, each with a
name, a role (0 for an observer, 1 for a reviewer) and a token. From this folder, build the server,
add two users, start it and wait until it answers:

    stet build
    ANN=$(openssl rand -hex 16) RITA=$(openssl rand -hex 16)
    (umask 077; printf 'ann 0 %s\nrita 1 %s\n' "$ANN" "$RITA" > tokens.txt)
    tmp/main &
    api=http://127.0.0.1:8080
    curl -s --retry 5 --retry-connrefused $api/healthz

Now Rita publishes a chart, and Ann logs an estimate and a fainter-than report. Rita then revises the
chart, and Ann reads the night:

    curl $api/charts -H "Authorization: Bearer $RITA" \
      --json '{"name": "X1", "star": "SS Cyg", "comparisons": {"A": 8.0, "B": 9.0}}'
    curl $api/estimates -H "Authorization: Bearer $ANN" --json '{"chart": "X1",
      "observed_at": "2026-12-01T21:30:00Z",
      "reading": {"kind": "between", "from": "A", "to": "B", "fraction": 0.3}}'
    curl $api/estimates -H "Authorization: Bearer $ANN" --json '{"chart": "X1",
      "observed_at": "2026-12-02T02:00:00Z",
      "reading": {"kind": "fainter_than", "comparison": "B"}}'
    curl $api/charts/X1/revisions -H "Authorization: Bearer $RITA" \
      --json '{"based_on": 1, "comparisons": {"A": 8.2, "B": 9.2}}'
    curl $api/stars/SS%20Cyg/nights -H "Authorization: Bearer $ANN"

Ann's estimate was 8.300 at first, and the revision moved it to 8.500. The other report is only a
limit, so it isn't averaged. The last reply is:

    {"nights":[{"night":"2026-12-01","average":8.500,"measured":1,"limits":1,"orphaned":0,"excluded":0}],"next":null}

Stop the server with `kill $!`. It keeps what it saved in the folder data.

Its settings are the environment variables `HOST` (127.0.0.1), `PORT` (8080), `DATA` (data),
`TOKENS_FILE` (tokens.txt), and `HOSTS` for the public names that it answers to. It speaks plain HTTP,
so put a TLS proxy in front.

## Routes
| Route | Who | What it does |
|-|-|-|
| `POST /charts` | Reviewers | Publishes revision 1 of a chart |
| `POST /charts/:name/revisions` | Reviewers | Replaces all of its comparison stars. `based_on` has to be its latest revision, or the reply is 409 |
| `POST /charts/:name/rename` | Reviewers | Publishes its next revision with one label changed, as in `{"based_on": 1, "from": "A", "to": "84"}` |
| `GET /charts`, `GET /charts/:name` | Signed in | The latest revision of every chart, or of one |
| `GET /charts/:name/revisions/:revision` | Signed in | Any revision |
| `POST /estimates` | Signed in | Logs a report. `fraction` runs from 0 at `from` to 1 at `to` |
| `GET /estimates/:id` | Signed in | The `report`, with its `first` and `current` results, `standing`, `corrects`, `corrected_by` and `history` |
| `POST /estimates/:id/withdraw` | Its observer | Makes an `active` or `flagged` estimate `withdrawn`, for good |
| `POST /estimates/:id/correct` | Its observer | Makes an `active` or `flagged` estimate `corrected`, for good, and logs the body's `report` in its place |
| `POST /estimates/:id/flag` | Reviewers | Makes an `active` estimate `flagged`. Its eleventh flag gets 409 `too_many_flags` |
| `POST /estimates/:id/unflag` | Reviewers | Makes a `flagged` estimate `active` |
| `GET /my/estimates` | Signed in | The caller's estimates of all stars, in the order they were observed |
| `GET /stars/:star/estimates` | Signed in | A star's estimates, in the order they were observed |
| `GET /stars/:star/nights` | Signed in | Each observed night's `average`, or null, and its counts |
| `GET /healthz` | Anyone | Whether the server is up |

- **A result** has the chart's `revision` and a `status`: `measured` with a `magnitude`, `limit` with
  a `fainter_than`, or `orphaned` with neither.
- **A night** runs from noon UTC until the next noon, and is named by the date on which it begins.
- **A star's first chart** gets 409 `similar_star`, after its other checks, if a star that has a
  chart has the same name once both are in Unicode's NFKC form and each run of spaces is one space.
  The message gives the spelling to use. Case counts, and charts' names, labels and paths are compared
  exactly. Look-alike stars that an earlier build saved stay apart, and each may get more charts.
- **If a revision drops a comparison star,** the estimates that used it are orphaned and leave the
  averages. A label that a later revision adds brings back the star that was last dropped under it and
  hasn't returned. If there's none, it's a new star, even if another was renamed from that label.
- **A renamed star keeps its estimates,** which follow its later magnitudes and renames. New reports
  use the new label. After a revision's checks, a `from` that isn't on the latest revision gets 422
  `unknown_comparison`, and a `to` that is on it gets 409 `label_in_use`. Every revision shows
  `renamed`, which has that `from` and `to`, or is null if it wasn't a rename.
- **A revision can't undo a rename.** After its other checks, it gets 409 `undoes_rename` if it drops
  a comparison star, and also adds a label that the latest revision lacks and that this same star had
  earlier. The message gives both labels. Rename the star back, or if you mean another star, drop in
  one revision and add in the next.
- **An action** takes a `reason` of 1 to 200 bytes with no control characters, as in
  `{"reason": "wrong labels"}`, and adds its `action`, `by`, `at` and `reason` to the `history`. The
  wrong caller gets 403, and the wrong standing 409 `wrong_standing`. The reply is 200 with the
  estimate, or for `correct`, 201 with the new one, which may be of any chart and time.
- **Only active estimates** are in a night's `average`, `measured`, `limits` and `orphaned`. The rest
  are counted as `excluded`. They stay listed, and their `current` still follows revisions.
- **Lists** take a `limit` (100, or up to 1,000), and the last page's `next` as `cursor`. A star's
  lists and `/my/estimates` also take `from` and `to`, which are nights, and include both. Both lists
  of estimates take `standing`, to show only that one. A name that the list doesn't take gets 400
  `unknown_name`, even if its value is empty, and `field` says which.
- **To retry a write safely,** send an `Idempotency-Key` header. A key lasts for a day.

NOTES.md has the rules that must always hold, and the smaller ones that aren't given here.

## Limits
- Nights end at noon UTC everywhere, which can split an Australian evening.
- Each active estimate weighs the same, whoever logged it.
- Each user may log a million estimates, corrections included. There's no nightly quota, and none for
  reviewers' charts and revisions. The remedy for abuse is removing the token, and restarting.
- A correction is active even if it replaces a flagged estimate. A reviewer who still doubts it flags
  it afresh.
- Once its tenth flag is lifted, an estimate can't be flagged again, so reviewers should leave that
  flag on while they're in doubt.
- A chart keeps its name and star. Observers can correct their reports onto another chart.
- Reports name no revision, so their labels are read on the latest one. If a renamed star's old label
  goes to another star, a report from an old copy of the chart is taken to mean that other star.
- A label that a revision keeps or restores means the same star, so reviewers must give a different
  star a new label.
- A rename never brings a dropped star back. One to a dropped star's label is accepted, and that star's
  estimates then stay orphaned until the other is renamed again and a revision restores the label.
- A star that an earlier build saved with an invisible or blank character in its name gets no further
  chart (400), though its charts can still be revised and used. If NFKC makes that character a plain
  one, as it does a no-break space, the clean spelling is refused too, as `similar_star`. Otherwise, as
  with the blank U+2800, the clean spelling is a separate star with nights of its own.
- Letters of different alphabets that look alike, such as the Latin and Cyrillic C, make different stars.
- `/healthz` doesn't say whether anything can be saved.
- A flood's estimates outlast its token. They slow their night, and can make it unreadable when memory
  is nearly full.
- Whoever is given a former user's name owns that user's estimates, so never reuse a name.
- Estimates that were saved before standings existed open as `active`. A build from before standings
  or renames refuses data that uses them, so take a backup before you upgrade.
- Each user may use 100,000 idempotency keys in a day, and a write with a further key gets 429. A
  report that's sent with one takes about 1 KB more memory for that day.
- The data is held in memory. A million estimates with the longest labels took 390 MB, or 690 MB if
  they were logged after both of their stars were renamed. Withdrawing them all with the longest reason
  added 380 MB.
- Some requests slow down as the data grows. On four cores, averaging a million estimates in one night
  took 1.5 s, or 2.2 s on a chart that has had a rename. A page for one `standing` took 2 s behind a
  million excluded estimates, and a revision took under 0.1 s behind 100,000 renames.

## What's proved, and what's only tested
`stet prove --thorough` checks the proofs, and `stet test --thorough --scripts` runs the tests.

**These are proved of every route that saves,** including any that's added later:
- An estimate names the user who logged it and is never removed. Its report and its first result
  never change.
- Only its observer withdraws or corrects an estimate, which is final, and only a reviewer flags or
  unflags it. Each action adds one entry to its history.
- An estimate becomes corrected in the same change that logs its one replacement.
- Only a reviewer changes a chart, one revision at a time, and its earlier revisions are kept.

**These are proved of today's routes:**
- Every route but the health check asks for a token.
- An estimate is shown as it's saved, with a current result from its chart's latest revision. That's
  the exact interpolation to the nearest thousandth, and a fainter-than report never gets a magnitude.
- Each estimate is in exactly one night, and in one of its four counts. A night's average is the mean
  of its active estimates' magnitudes, to the nearest thousandth, and it has none if there are none.
- While the data doesn't change, pages of nights have each observed night in their range once.
- A rename changes no estimate's current magnitude or limit, and brings back no orphaned estimate.
- A revision or a rename is refused unless it's based on the latest revision.
- A refused chart, revision, rename or action changes nothing.

The proofs take the store and HTTP libraries at their word. They begin once a request has been read,
and end before its reply is written as JSON. Some assume that the saved data is consistent, which is
proved of all that this build saves to a new logbook, but isn't checked in an earlier build's data. A
valid request can still fail, through a panic, a full disk, or a limit on memory or time.

**These are only tested:**
- Signing in, reading and writing JSON, idempotency keys, and the rules for names and reasons.
- That a route accepts every valid request, and which refusal it gives to the others.
- That a write's reply shows what it saved, and that a correction saves what was sent.
- Which star a label means after several renames, and which revisions would undo a rename.
- Reading a chart's latest revision or a list's query, and which charts or estimates are on which page.
- That an average takes little memory, and that races, crashes and disk faults lose no acknowledged
  write.

The tests also compare the whole server with a plain model, on generated requests and crashes. They
try the quota with a limit of 2, and not at its real size.
