# Notes

## Open questions
- SPEC.md comes with no sample report. The program is built for the usual ledger listing: a heading and column titles, sections, entries, and totals that are labeled in English. It should be tried on the office's real reports.

## Rules that must always hold
1. Every amount comes out exactly as it was printed, and is never rounded or guessed.
2. Each subtotal either equals the details that were recovered for it, or is reported.
3. A total carried forward is never counted as a new entry.
4. Each entry comes out once, with its whole description and its section, wherever the page breaks fall.
5. A figure that can't be read or placed is reported, and not dropped in silence.
6. Every line gets the same role that a plain version gives it.
