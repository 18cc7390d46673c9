# Notes

## Open questions
- **Can an observer withdraw a mistaken report?** The spec only says that reports stay unchanged, so
  nothing edits or removes one, and a typing mistake stays in its night's average.
- **Are there observers in East Asia or Australia?** A night ends at noon UTC for everyone, as the
  Julian day does. That is after dark for them, so one evening's work can fall in two nights.
- **Should each observer count once in a night's average?** Today each estimate does, so someone who
  logs ten weighs ten times as much as someone who logs one.
- **Should one observer's reports of a star in a night be limited?** Today only the quota limits
  them. An average reads them all, so a flood would slow that star's list of nights for good, by about
  a second for each million, and sixty such reads at once made another reader of it wait 18 s.
- **Should a reviewer be able to rename a chart or correct its star?** Today neither can change, so
  estimates under a misspelled star never join the real one's averages. And if an earlier build
  accepted a name such as "..;", that chart can't be revised, or that star's nights read.
- **Should a report say which revision the observer used?** Today it names only labels. If a revision
  gives a label to a different star, old and late reports silently take that star's magnitude.
- **Should reviewers have a quota?** Today they may publish any number of charts and revisions, of up
  to about 70 KB each in memory. Once memory is full, everyone's reports get 507.

## Rules that must always hold
1. My report and its first magnitude stay exactly as they were saved, whatever happens later.
2. My estimate's magnitude lies the fraction that I reported of the way between my two comparison
   stars, and never outside them.
3. Once a chart is revised, every estimate and average uses the new magnitudes. An estimate whose
   comparison star was dropped has no magnitude, and isn't averaged.
4. A fainter-than report never enters an average, and a night with nothing else has no average.
5. Each estimate belongs to exactly one night, and a night's average is the mean of its magnitudes.
6. Only a reviewer changes a chart, and never overwrites a revision that they haven't seen. Its
   revisions count up from 1, each says who published it and when, and all of them are kept.
7. Nobody reads or writes without a token, and nobody logs a report under my name.

## Other rules
- Magnitudes run from -30 to 40. They and fractions have at most three decimal places, and a number
  with more is refused, not rounded, so that a saved report is the one that was sent.
- Results are rounded to a thousandth, and a tie goes to the fainter magnitude.
- An average is the arithmetic mean of the rounded magnitudes, not of fluxes, over all of the star's
  charts and observers.
- A report names two different comparison stars, in either order. If a revision reverses their order
  or makes them equal, the estimate is still interpolated.
- A report is computed on its chart's latest revision, whenever it was observed. It gets 422 if that
  lacks one of its stars, or if there's no such chart.
- A fainter-than report's limit follows revisions too. If its star is dropped, it counts as orphaned.
- An observation's time needs an offset, is kept to the microsecond and is shown in UTC. It may be as
  old as the year 1, and at most five minutes ahead of the server's clock.
- Two identical reports are two estimates, unless they share an idempotency key.
- Names of stars, charts and comparison stars are 1 to 64 bytes of printable text, with no slash or
  outer spaces, and aren't "." or "..". They're compared exactly: "u Her" isn't "U Her".
- A new name can't have an invisible, private or unassigned character, or any space but the plain
  one. A chart that already has such a name keeps it, and may use again any label that it has had.
- A new chart's name and its star's can't have "." or ".." as a whole part between semicolons or
  backslashes, as "..;" and "a;." do, since no path could name them.
- A chart keeps its name and its star, and is never removed. It has up to 500 comparison stars, and a
  revision with none withdraws it until the next. A star with no chart gets 404.
- A page of charts or estimates ends early if its items are large, so only a null `next` ends a list.
  Those lists take a malformed cursor as the first page, and the list of nights gives it 400.
- Each user may log 1,000,000 estimates. A request's body may be 64 KiB.
- Any role from 1 up is a reviewer's, and reviewers may log estimates too. A change to the tokens file
  takes effect when the server restarts.
