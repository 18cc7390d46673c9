# Notes

## Rules that must always hold
1. My report and its first magnitude stay exactly as they were saved, whatever happens later.
2. My estimate's magnitude lies the fraction that I reported of the way between my two comparison
   stars, and never outside them.
3. Once a chart is revised, every estimate and average uses the new magnitudes. An estimate whose
   comparison star was dropped has no magnitude, and isn't averaged.
4. A fainter-than report never enters an average, and a night with nothing else has no average.
5. Each estimate belongs to exactly one night, and is in exactly one of that night's four counts. Only
   active estimates enter its average, which is the mean of their magnitudes.
6. Only a reviewer changes a chart, and never overwrites a revision that they haven't seen. Its
   revisions count up from 1, each says who published it and when, and all of them are kept.
7. Nobody reads or writes without a token, and nobody logs a report under my name.
8. Only I withdraw or correct my estimate, which is final, and only reviewers flag or unflag it. Its
   history only grows.
9. A correction happens wholly or not at all, so an estimate has at most one replacement, and the two
   never both count.
10. My estimate keeps its current magnitude when one of its comparison stars is renamed, and follows
    that star afterwards, whichever star takes the label that I reported.
11. A refused chart, revision or rename changes nothing.
12. A new chart never splits a star in two by repeated spaces, a blank character or another encoding of
    its name.
13. No revision orphans my estimate by trading its star's label for one that the star had before.
14. A list never ignores a filter that I sent, and no other list's cursor makes it skip estimates.

## Other rules
These are the ones that neither SPEC.md nor README.md gives.

### Numbers and times
- Magnitudes run from -30 to 40. They and fractions have at most three decimal places, and a number
  with more is refused, not rounded, so that a saved report is the one that was sent.
- Results are rounded to a thousandth, and a tie goes to the fainter magnitude.
- An average is the arithmetic mean of the rounded magnitudes, not of fluxes, over all of the star's
  charts.
- An observation's time needs an offset, is kept to the microsecond and is shown in UTC. It may be as
  old as the year 1, and at most five minutes ahead of the server's clock.

### Names
- Wherever it's sent, a name of a star, a chart or a comparison star is 1 to 64 bytes of printable
  text, with no slash or outer spaces, and isn't "." or "..". Anything else in a body gets 400.
- A new name also can't have an invisible, private or unassigned character, any space but the plain
  one, or the blanks U+2800, U+13441, U+13442, U+16FE4 and U+1D159. A label that its chart has ever had
  isn't new. A new chart's name and star also can't have "." or ".." as a whole part between
  semicolons or backslashes, as "..;" and "a;." do, since no path could name them.
- If several saved stars look like a new chart's, `similar_star` gives the spelling on the first of
  their charts by name.

### Charts and labels
- A chart is never removed. It has up to 500 comparison stars, and a revision with none withdraws it
  until the next. A star with no chart gets 404.
- A rename frees its old label for another star, and keeps the star's place in the chart's order.
- A revision gets `undoes_rename` even if the star has no estimates, or another star has had the label
  since. If it trades several labels, the message gives the one that was most recently renamed away.

### Reports and actions
- A report names two different comparison stars, in either order. If a revision reverses their order
  or makes them equal, the estimate is still interpolated.
- A report, even a correction's, gets 422 if there's no such chart, or if the latest revision lacks one
  of its labels, whenever it was observed. It's always shown with the labels that were sent.
- A fainter-than report's limit follows revisions, and is orphaned, just as a magnitude is.
- Two identical reports are two estimates, unless they share an idempotency key. A write that's
  repeated with its key gets its first reply, with the estimate as it was then.
- An estimate uses up quota whatever its standing, and a correction is the only action that needs any.
- A reason is kept as it was sent, even if it's only spaces. The control characters that it can't have
  are Unicode's: U+0000 to U+001F and U+007F to U+009F.
- An action is refused for its body (400), its id (404), its caller (403), the standing (409) and the
  number of flags (409), in that order. But an observer who flags or unflags always gets 403. What's
  in a correction's report is judged after all of those, even if it's malformed, except that a field
  that's sent twice makes a bad body.

### Lists
- Only lists read a query. They judge its values first, then its names, of which `field` gives the
  first unknown one, and then whether their star exists. An empty `standing` lists every standing.
- A cursor is a place in its list, so begin again without one if you change `from`, `to` or `standing`.
  A cursor of nights is just a date, which works for any star, and a malformed one gets 400. The other
  lists give their first page for a cursor that's malformed, is another list's, star's or observer's,
  or is from a build that didn't tell those apart.
- A page of charts or estimates ends early if its items are large, so only a null `next` ends a list.

### Users and requests
- Any role from 1 up is a reviewer's. Reviewers may log estimates too, and flag or unflag their own.
- A change to the tokens file takes effect when the server restarts.
- A request's body may be 64 KiB.
