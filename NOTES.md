# Notes

## Open questions about the spec
- **How far does a confidential mark reach?** The spec says "never", so a mark holds for every case
  from then on, and nothing lifts it. It can't recall a lookup that an earlier case has already sent.
- **Is a verdict an indicator's or a case's?** Each indicator has one, and asking stops for each by
  itself. One malicious indicator doesn't stop the lookups for the rest of its case.
- **Do urgent calls come out of the reserve first?** No: the reserve is the last calls of a quota,
  whoever spent the others. That's the reading that keeps the most for urgent cases.
- **The spec names no formats or services,** so the ones in README.md are ours.

## Rules that must always hold
1. Nothing that's marked confidential or is under an internal domain is ever sent outside, however
   it's spelled and whichever case mentions it.
2. A timeout or an exhausted quota is reported as unknown, and never makes anything look harmless.
3. No service gets more calls than its quota allows, and every retry counts.
4. Routine cases never spend the calls that are reserved for urgent ones.
5. No call is wasted: cases share a lookup, and asking stops once the remaining answers couldn't
   change the verdict.
6. Every case gets one report, by its deadline, and a supplement if a late answer changes a verdict.
