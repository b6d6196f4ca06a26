# Notes

## Open questions
SPEC.md is a brief, so these are decisions that the owner may want to change.

- **How long must an ordered stretch be to count as a range?** Any one leaf is trivially in order,
  so there has to be a least length. It's `--range`, 32 leaves by default. A shorter stretch may be
  moved with its scattered neighbors, or moved out of another range's way.
- **What does the budget count?** Every page that the run writes: leaves, branches, the header, the
  journal, and undoing a step that an earlier kill left half done.

## Rules that must always hold
1. A scan returns the same rows in the same order after every step of a run, and after a kill or a
   power cut at any moment.
2. A range that's already ordered and full enough is never moved or rewritten.
3. A run never writes more pages than its budget.
4. I can edit between a run's steps, and an edit that succeeded is never lost. One that's cut short
   happens completely or not at all.
5. A run works inside the file, which grows by only a few spare pages beyond what the rows need.
6. Runs get the job done, even with small budgets, and then write nothing more.
7. A damaged page is reported, and never shown as rows.
