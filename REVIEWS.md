# Reviews

## 2027-01-07, at 7784e8a
I found two small bugs, and no lost data, wrong magnitude or way into another user's estimates.

### What I tried
All of it was against the built server.
- 18,000 random reports, corrections, flags, revisions and renames with reused labels, compared with a
  model written from SPEC.md and NOTES.md. They had ties, the edges of nights, the years 1 and 1969,
  small pages and kills.
- Odd numbers, times, JSON and queries, 7,500 names of punctuation read back by path, and 6,000
  damaged cursors.
- Strangers, a demoted reviewer, and idempotency keys reused by another user or for another request.
- Eight callers racing to act on one estimate, to rename or revise one chart, or with one key. Eight
  stops and kills under load lost none of 11,000 acknowledged reports.
- Each data file cut short or removed (a damaged journal is refused), a second server on the same
  data, and an upgrade from the first build's data with invisible names in it.
- The real quota of a million, five million estimates in one night, 300 of the largest charts, and
  1,100 estimates with ten flags each.

### Bugs, worst first
1. **A new name can have a blank character that isn't the plain space.**
   - Input: with a chart of "SS Cyg" published, a reviewer sends `POST /charts` with
     `{"name": "X2", "star": "SS\u2800Cyg", "comparisons": {"A": 8.4, "B": 8.9}}`. U+2800 is the blank
     Braille pattern, which is drawn as a space.
   - Right answer: 400, as with U+00A0 in its place. NOTES.md says that a new name can't have an
     invisible character, or any space but the plain one.
   - What it did: 201. Estimates of 8.600 and 8.800 on the two charts then gave two stars that look
     alike, each with its own average for the night, and a chart's star can't be changed. It also
     accepted the chart `X1\u2800` beside X1, a rename to `B\u2800` beside B, and U+2800 alone as a name.
2. **A correction's report is judged first if it has a field twice.**
   - Input: bob sends `{"reason": "x", "report": {"chart": "X1", "chart": "X1"}}` to correct ann's
     estimate. Ann sends the same for an unknown id.
   - Right answer: 403 and 404. NOTES.md says that what's in a correction's report is judged after
     those checks, even if it's malformed. The other malformed reports that I tried get them.
   - What it did: 400 for both, "has a duplicate key in an object". Nothing was saved.

### For the owner to decide
These aren't bugs, but each could hurt a user. The first three start from a chart with A 8.4 and B 8.9,
and an estimate from A to B at 0.4 (8.600).
1. **Should a rename to a dropped star's label be refused, or join the two?** This is the open question
   in NOTES.md, and it meets any chart that was relabelled before renames existed. Revise A to 84, which
   orphans the estimate, log another with 84, and rename 84 back to A. The reply is 201 and the chart
   has A again, but the first estimate stays orphaned. Dropping A and adding it again brings back only
   the second, although README.md says that orphans return with the label that their star last had.
2. **Should a revision that puts back a renamed star's old label be refused?** Rename A to 84, and undo
   it by publishing revision 1's stars again. The reply is 201 and the chart reads as it did at first,
   but the estimate is orphaned and its night has no average. NOTES.md gives this rule, but README.md's
   limits say that a revision that restores a label means the same star.
3. **Should a report be able to name its revision?** With C at 11.9, rename A to 84 and C to A. The same
   report, from an old copy of the chart, gets 201 with 10.700. README.md lists this as a limit.
4. **Is removing the token enough of a remedy for a flood?** Its estimates stay, and every read of their
   night goes through them all. One user's million made it take 2.7 s, and 3 of 40 such reads at once
   got 429. Five users' made it take 11 to 15 s, with 3.3 GB of memory, and a restart took 37 s. It was
   as slow once their tokens were removed.
5. **Are 100,000 idempotency keys a day enough for one user?** That's the server library's limit, and
   the next report with a key got 429 `too_many`. It would stop a large import that retries safely.
6. **Should a cursor from another star's list be refused?** It can give 200 with no estimates and a null
   `next`, for a star that has some.

## 2027-01-07, at ddacbb2
I found no new bug. I looked where the review above didn't, and its bugs and questions are still open.
Its first bug isn't only U+2800: names with the blanks U+13441 and U+1D159 also got 201.

### What I tried
All but the last of these were against the built server.
- Upgrading from the builds before standings and before renames, going back to each, and upgrading
  again. Each older build started with the right averages or refused the data, and nothing was lost.
- Running out of room, by a limit on file size, while eight callers made corrections. Each got 507,
  and its retry was saved once when there was room. I also filled the server's memory and restarted it.
- The data moved, replaced, overwritten, emptied or removed while in use, and reached through links.
  Up to six more reports got 201 and the rest 503, and a damaged journal was refused at the next start.
- 600,000 estimates of one star, over 126 years and 200 renamed and revised charts. All 45,991 averages
  matched my own. Paging during 24,000 actions skipped and repeated nothing. Four copies of the data
  made meanwhile all opened with whole corrections, and four kills during startup lost nothing.
- 20,000 renames on the largest chart, which took 1.2 GB of memory and left its estimate right.
- Bodies cut short, two tokens in a request, a stranger's request after a user's on one connection,
  200 hang-ups with retries, odd idempotency keys and odd tokens files.
- 14,700 names made of pieces such as `%2e`, `%00` and `..`, read back by path, a leap second, and
  times a fraction of a microsecond before noon.
- On a simulated clock, a key just before and after its day ends, with a kill in between, and the clock
  set ten years ahead and back.

### For the owner to decide
These aren't bugs, but each could hurt a user.
1. **Should a new star be refused if its name looks just like another's?** "μ Cep" can be typed with the
   Greek letter (U+03BC) or the micro sign (U+00B5). Charts with both got 201, and one night then had
   two averages, 8.600 and 8.800. An "é" as one character or two, and Cyrillic letters in "SS Cyg", are
   accepted too. NOTES.md says that names are compared exactly, but a chart's star can't be changed.
2. **Should `/healthz` fail when nothing can be saved?** Replace the data folder with a copy of itself
   while the server runs. Every report got 503 for the minute that I waited, until a restart, and
   `/healthz` gave 200 throughout. It also gives 200 when there's no room on disk or in memory.
3. **Should a crowded night still be readable when memory is nearly full?** With `STET_MEMORY=128M`,
   log 175,000 estimates with 64-byte labels in one night, on a chart that has had a rename. Reports
   still got 201, but the star's nights got 500 `over_cpu` after 250 ms. They did on an idle server too,
   and after a restart, and with 256M they got 200. README.md says only that such limits exist.
4. **Should a list refuse a parameter that it doesn't know?** `?status=active`, a likely slip for
   `standing`, gets 200 and includes withdrawn estimates. A misspelled `from` is ignored in the same way.
5. **Should README.md warn against reusing a name in tokens.txt?** Remove ann, and later give that name
   to a newcomer with a new token. The newcomer withdrew the first ann's estimate, which is final.
