# Brightness Estimate Logbook

An HTTP service where observers log a variable star's brightness against two comparison stars on a
chart, and read nightly averages. When a reviewer revises a chart, its estimates and their averages
follow at once, while each original report and its first magnitude stay as they were. Observers can
withdraw or correct their mistakes, and reviewers can flag doubtful reports and rename comparison
stars.

## Running it
Build it with `stet build`. List the users in tokens.txt, each with a name, a role (0 for an
observer, 1 for a reviewer) and a token, and start the server:

    ANN=$(openssl rand -hex 16) RITA=$(openssl rand -hex 16)
    (umask 077; printf 'ann 0 %s\nrita 1 %s\n' "$ANN" "$RITA" > tokens.txt)
    tmp/main &

The settings are `HOST` (127.0.0.1), `PORT` (8080), `DATA` (data), `TOKENS_FILE` (tokens.txt), and
`HOSTS` for the public names that it answers to. It speaks plain HTTP, so put a TLS proxy in front.

Publish a chart, log an estimate and a fainter-than report, revise the chart, and read the night:

    api=http://127.0.0.1:8080
    curl $api/charts -H "Authorization: Bearer $RITA" \
      --json '{"name": "X1", "star": "SS Cyg", "comparisons": {"A": 8.0, "B": 9.0}}'
    curl $api/estimates -H "Authorization: Bearer $ANN" --json '{"chart": "X1",
      "observed_at": "2026-12-01T21:30:00Z",
      "reading": {"kind": "between", "from": "A", "to": "B", "fraction": 0.3}}'
    curl $api/estimates -H "Authorization: Bearer $ANN" --json '{"chart": "X1",
      "observed_at": "2026-12-02T02:00:00Z",
      "reading": {"kind": "fainter_than", "comparison": "B"}}'
    curl $api/charts/X1/revisions -H "Authorization: Bearer $RITA" \
      --json '{"based_on": 1, "comparisons": {"A": 8.2, "B": 9.2}}'
    curl $api/stars/SS%20Cyg/nights -H "Authorization: Bearer $ANN"

The estimate was first 8.300, and the last reply is:

    {"nights":[{"night":"2026-12-01","average":8.500,"measured":1,"limits":1,"orphaned":0,"excluded":0}],"next":null}

## Routes
| Route | Who | What it does |
|-|-|-|
| `POST /charts` | Reviewers | Publishes revision 1 of a chart |
| `POST /charts/:name/revisions` | Reviewers | Replaces all of its comparison stars. `based_on` has to be its latest revision, or the reply is 409 |
| `POST /charts/:name/rename` | Reviewers | Publishes its next revision with one label changed, as in `{"based_on": 1, "from": "A", "to": "84"}` |
| `GET /charts`, `GET /charts/:name` | Signed in | The latest revision of every chart, or of one |
| `GET /charts/:name/revisions/:revision` | Signed in | Any revision |
| `POST /estimates` | Signed in | Logs a report. `fraction` runs from 0 at `from` to 1 at `to` |
| `GET /estimates/:id` | Signed in | The `report`, with its `first` and `current` results, `standing`, `corrects`, `corrected_by` and `history` |
| `POST /estimates/:id/withdraw` | Its observer | Makes an `active` or `flagged` estimate `withdrawn`, for good |
| `POST /estimates/:id/correct` | Its observer | Makes an `active` or `flagged` estimate `corrected`, for good, and logs the body's `report` in its place |
| `POST /estimates/:id/flag` | Reviewers | Makes an `active` estimate `flagged`. Its eleventh flag gets 409 `too_many_flags` |
| `POST /estimates/:id/unflag` | Reviewers | Makes a `flagged` estimate `active` |
| `GET /my/estimates` | Signed in | The caller's estimates of all stars, in the order they were observed |
| `GET /stars/:star/estimates` | Signed in | A star's estimates, in the order they were observed |
| `GET /stars/:star/nights` | Signed in | Each observed night's `average`, or null, and its counts |
| `GET /healthz` | Anyone | Whether the server is up |

- **A result** has the chart's `revision` and a `status`: `measured` with a `magnitude`, `limit` with
  a `fainter_than`, or `orphaned` with neither.
- **A night** runs from noon UTC until the next noon, and is named by the date on which it begins.
- **A star's first chart** gets 409 `similar_star`, after its other checks, if a star that has a
  chart has the same name once both are in Unicode's NFKC form and each run of spaces is one space.
  The message gives the spelling to use. Case counts, and charts' names, labels and paths are compared
  exactly. Look-alike stars that an earlier build saved stay apart, and each may get more charts.
- **If a revision drops a comparison star,** the estimates that used it are orphaned and leave the
  averages. A label that a later revision adds brings back the star that was last dropped under it and
  hasn't returned. If there's none, it's a new star, even if another was renamed from that label.
- **A renamed star keeps its estimates,** which follow its later magnitudes and renames. New reports
  use the new label. After a revision's checks, a `from` that isn't on the latest revision gets 422
  `unknown_comparison`, and a `to` that is on it gets 409 `label_in_use`. Every revision shows
  `renamed`, which has that `from` and `to`, or is null if it wasn't a rename.
- **A revision can't undo a rename.** After its other checks, it gets 409 `undoes_rename` if it drops
  a comparison star, and also adds a label that the latest revision lacks and that this same star had
  earlier. The message gives both labels. Rename the star back, or if you mean another star, drop in
  one revision and add in the next.
- **An action** takes a `reason` of 1 to 200 bytes with no control characters, as in
  `{"reason": "wrong labels"}`, and adds its `action`, `by`, `at` and `reason` to the `history`. The
  wrong caller gets 403, and the wrong standing 409 `wrong_standing`. The reply is 200 with the
  estimate, or for `correct`, 201 with the new one, which may be of any chart and time.
- **Only active estimates** are in a night's `average`, `measured`, `limits` and `orphaned`. The rest
  are counted as `excluded`. They stay listed, and their `current` still follows revisions.
- **Lists** take a `limit` (100, or up to 1,000), and the last page's `next` as `cursor`. A star's
  lists and `/my/estimates` also take `from` and `to`, which are nights, and include both. Both lists
  of estimates take `standing`, to show only that one. A name that the list doesn't take gets 400
  `unknown_name`, even if its value is empty, and `field` says which.
- **To retry a write safely,** send an `Idempotency-Key` header. A key lasts for a day.

NOTES.md has the rules that must always hold, and the smaller ones that aren't given here.

## Limits
- Nights end at noon UTC everywhere, which can split an Australian evening.
- Each active estimate weighs the same, whoever logged it.
- Each user may log a million estimates, corrections included. There's no nightly quota, and none for
  reviewers' charts and revisions. The remedy for abuse is removing the token, and restarting.
- A correction is active even if it replaces a flagged estimate. A reviewer who still doubts it flags
  it afresh.
- Once its tenth flag is lifted, an estimate can't be flagged again, so reviewers should leave that
  flag on while they're in doubt.
- A chart keeps its name and star. Observers can correct their reports onto another chart.
- Reports name no revision, so their labels are read on the latest one. If a renamed star's old label
  goes to another star, a report from an old copy of the chart is taken to mean that other star.
- A label that a revision keeps or restores means the same star, so reviewers must give a different
  star a new label.
- A rename never brings a dropped star back. One to a dropped star's label is accepted, and that star's
  estimates then stay orphaned until the other is renamed again and a revision restores the label.
- A star that an earlier build saved with an invisible or blank character in its name gets no further
  chart (400), though its charts can still be revised and used. If NFKC makes that character a plain
  one, as it does a no-break space, the clean spelling is refused too, as `similar_star`. Otherwise, as
  with the blank U+2800, the clean spelling is a separate star with nights of its own.
- Letters of different alphabets that look alike, such as the Latin and Cyrillic C, make different stars.
- `/healthz` doesn't say whether anything can be saved.
- A flood's estimates outlast its token. They slow their night, and can make it unreadable when memory
  is nearly full.
- Whoever is given a former user's name owns that user's estimates, so never reuse a name.
- Estimates that were saved before standings existed open as `active`. A build from before standings
  or renames refuses data that uses them, so take a backup before you upgrade.

## What's proved, and what's tested
Proved for every route that saves, including any that's added later. Each is also checked on every
change as the server runs:
- A saved estimate is never removed, and only its standing, history and `corrected_by` can change.
- A new estimate is active, and names the user who logged it. It uses the comparison stars that have
  its labels at that moment, and its first result comes from the chart as it then stands.
- Only its observer withdraws or corrects an estimate, and then it never changes again. Only a
  reviewer flags or unflags one. Each change adds one entry to its history, which says who made it
  and when, and leaves the earlier entries alone.
- An estimate becomes corrected in the same change that logs its replacement, and the two name each
  other. So it has at most one replacement, and the two never both count.
- Only a reviewer changes a chart. It starts at revision 1 and goes up by one, and each revision says
  who published it and when. Its earlier revisions are kept just as they were published.
- A star's first chart is never saved if another star's name has the same plain form. That the plain
  form is NFKC with single spaces is only tested.
- A label goes on meaning the same comparison star until a reviewer renames a star from it or to it.

Proved of the arithmetic:
- A magnitude is the exact interpolation, to the nearest thousandth, and lies between its two
  comparison stars. A fainter-than report never gets one, nor does an estimate that lacks a star.
- Every observation is in exactly one night.
- An average is the mean of its magnitudes, to the nearest thousandth, and lies among them. Limits
  and excluded estimates don't move it, and a night has none unless an active estimate saw the star.
- Each of a night's estimates is in exactly one of its four counts.

Proved of today's routes:
- A night's average and counts use each of the star's estimates in that night once, on the latest
  revision of its chart, and no others. One that isn't active is only counted as excluded.
- A page of nights has just the observed nights that were asked for, in order, up to its `next`. The
  following page begins there, so no night is skipped or listed twice.
- An estimate is shown as it's saved, with a current result from its chart's latest revision. Any
  saved estimate is found by its id. A list that's asked for one standing shows no other.
- Every revision of a chart can be read, and is the one that was asked for.
- A reviewer's new chart is accepted exactly when its name is free, and its star has a chart already
  or shares its plain form with no star that has one.
- Their revision is accepted exactly when it's based on the latest one, each label passes the rule for
  new names or has been on the chart before, and it isn't found to undo a rename. That's only ever found
  of one that both drops and adds a label, on a chart that has had a rename. That the search finds just
  the revisions that do undo one is only tested.
- A rename is accepted exactly when it's based on the latest revision, which has `from` but not `to`,
  and `to` is a label that a revision could have. It changes that one label and no magnitude, and only a
  rename's revision has `renamed`.
- Charts and revisions are saved as they were sent. A refused chart, revision or rename changes nothing.
- A rename changes no estimate's current magnitude or limit, and brings back no orphaned estimate.
- A renamed star's estimates follow the magnitude that later revisions give its new label, and are
  orphaned while that label is missing. That's proved up to the chart's next rename of any star, and
  only tested after it.
- A report is accepted exactly when its comparison stars are on the chart's latest revision, it's within
  the quota of a million and it's at most five minutes ahead of the clock. It's saved as it was sent,
  and its current result starts out the same as its first.
- An action is accepted exactly when the caller and the standing are those in the table of routes, and
  it isn't an eleventh flag. A correction's report also has to be one that would be accepted as new. A
  refused action changes nothing.
- An action is saved with the reason that was sent. For a correction, it's only tested that the reason
  and the report that are saved are the ones in the request.
- Every route but the health check asks for a token.
- No route loads all of a star's or an observer's estimates into memory at once. That's proved only in
  part, by ruling out the store's usual calls for doing so.

Where the proofs stop:
- They take the store and HTTP libraries at their word, such as who a token belongs to.
- They begin with a well-formed request that has been read, and end before the reply is written as JSON.
- What's accepted or found is proved of the logbook's rules. That a route adds no refusal of its own
  is only tested.
- A valid request can still fail, through a panic, a full disk, or one of the server's limits on
  memory, time and idempotency keys.
- Finding every revision, following renamed stars, and a new estimate's two results agreeing all rely
  on the saved data being consistent. That's proved of a new logbook and of every change to it, but
  nothing checks it in data that was saved by an earlier build.
- Pages of nights are proved to skip nothing only if the data doesn't change between them. A night
  that's first observed between two requests is missed if it's before the cursor.

Only tested:
- Sign-in, the JSON of requests and replies, the rules for names and reasons, and idempotency keys.
- Which status a refusal gets, and the order of the checks.
- Which estimates or charts are on which page of their lists, and reading a chart's latest revision.
- That a list refuses a query name that it doesn't take, and starts again for another list's cursor.
- The spelling and the labels in the messages of `similar_star` and `undoes_rename`.
- That a list with no `from` or `to` covers every night.
- That a write's reply shows what it saved.
- Which dropped star a label brings back after later renames, and that a renamed star keeps its place
  in the chart's order.
- That the memory for an average doesn't grow with its night.
- That races, crashes and disk faults lose no acknowledged write.

The whole server is also compared with a plain model, on generated reports, actions, revisions,
renames, crashes and pages. The quota is tested with a limit of 2, and not at its real size.

On four cores, a million estimates with the longest labels took 390 MB of memory, or 690 MB if they
were logged after both of their stars were renamed. Withdrawing them all with the longest reason added
380 MB. Averaging them all in one night took 1.5 s, or 2.2 s on a chart that has had a rename, and no
memory to speak of. A page for one `standing` may have to read all of its list's excluded estimates,
which took 2 s for a million. A report that's sent with an idempotency key takes about 1 KB more for a
day. Each user may use 100,000 keys in a day, and a write with a further key gets 429. A revision that
both drops and adds a label goes back through its chart's revisions if any was a rename, which took
under 0.1 s for 100,000 renames.
