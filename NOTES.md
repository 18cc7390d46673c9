# Notes

## Open questions
- **Can an observer withdraw a mistaken report?** The spec only says that reports stay unchanged, so
  nothing edits or removes one, and a typing mistake stays in its night's average.
- **Are there observers in East Asia or Australia?** A night ends at noon UTC for everyone, as the
  Julian day does. That is after dark for them, so one evening's work can fall in two nights.
- **Should each observer count once in a night's average?** Today each estimate does, so someone who
  logs ten weighs ten times as much as someone who logs one.

## Rules that must always hold
1. My report and its first magnitude stay exactly as they were saved, whatever happens later.
2. My estimate's magnitude lies the fraction that I reported of the way between my two comparison
   stars, and never outside them.
3. Once a chart is revised, every estimate and average uses the new magnitudes. An estimate whose
   comparison star was dropped has no magnitude, and isn't averaged.
4. A fainter-than report never enters an average, and a night with nothing else has no average.
5. Each estimate belongs to exactly one night, and a night's average is the mean of its magnitudes.
6. Only a reviewer changes a chart, and never overwrites a revision that they haven't seen.
7. Nobody reads or writes without a token, and nobody logs a report under my name.
