# Notes

## Open questions
- **May a run with no budget stop early?** It does if ranges that shrink and ranges that grow cancel
  out in leaves while each adds jumps, since the limit goes by the net change in leaves. The report
  keeps its form, so it says "finished, but found no room", and a second run can then do more.
- **May the file grow for a range that fits in no hole?** Small runs can leave only holes that are
  shorter than a range that's still scattered. So can runs with the default options, once a growing
  index has used up its free pages. Rules 2 and 5 then outrank rule 6: the range is left as it is, and
  every run says that it found no room. A large enough `--spare` makes room for it.
- **Does an old copy of a page count as damage?** A disk that loses a write leaves one, with a good
  checksum. It's reported if it doesn't fit its place in the tree, but a leaf that has the same first
  key and sizes, and doesn't overlap the next, passes for good. So does a branch whose entries still
  fit, as they often do after a step, since the pages that it frees keep their rows. Then `scan` can
  show old values or leave rows out while `check` says ok. `get` and edits check only the pages on
  their way, so they miss more. To catch all those, parents would have to keep their children's
  checksums, in a new file format.
- **Should a journal with a wrong checksum stop every command?** It counts as one that was never
  finished, and is ignored, since a power cut leaves those. But if a commit is killed, and its whole
  journal is then damaged or cut short before the next commit, the pages that it had written stay. Half
  of a batch can then pass for good, against rules 4 and 7. Refusing such files would make ordinary
  power cuts need repair, unless each commit also marked the header first, with one more sync.

## Rules that must always hold
1. A scan returns the same rows in the same order after every step of a run, and after a kill or a
   power cut at any moment.
2. A range that's already ordered and full enough is never moved or rewritten.
3. A run never writes more pages than its budget.
4. I can edit between a run's steps, and an edit that succeeded is never lost. One that's cut short
   happens completely or not at all.
5. A run works inside the file, which grows by only a few spare pages beyond what the rows need.
6. Runs get the job done, even with budgets that cover only one step, and then write nothing more.
7. A damaged page is reported, and never shown as rows.
8. If no edits come between its steps, a run never leaves more jumps than it found, beyond one for
   each leaf by which it changes the number of leaves, and an allowance of 5. That holds
   after every step too, except in a run with no budget and nothing settled, which ends with no jumps.

## Other rules
- `--range` is the least length of an ordered range. A shorter stretch may be moved with its
  scattered neighbors, or moved out of another range's way, unless it's all that lies between two
  settled ranges or the tree's ends. A lone leaf there is moved if it's beside neither neighbor.
- The budget counts every page that the run writes: leaves, branches, the header, the journal, and
  undoing a commit that an earlier kill left half done.
- A run doesn't shrink the file. Pages that it frees are reused by later edits.
- A leaf is full enough if taking the next row would put it past `--fill` less `--slack`.
- A range is worse the more jumps it has per leaf, and the more of its leaves repacking would save.
- Neighboring ranges that each have fewer than three jumps and leaves to save, added together, are
  taken as one, from its start, whatever the budget.
- Repacking also spreads out scattered leaves that are fuller than `--fill`, which can grow the file.
- A short range is left as it is if moving it would save neither a jump nor a leaf, as with the two
  halves of one split leaf. `map` still lists it.
- A range that fits in no hole, even once the file has grown by the leaves that repacking it adds, is
  left as it is, and the run says so.
- If a run stops before it has placed `--range` leaves of a range, the next run continues there first,
  even if the rest of the range is in order or would gain nothing by itself.
- A run that sees edits goes through its ranges once, and leaves what they scattered to the next.
- While a commit is under way, or after it's killed, its journal makes the file longer. Readers see
  past it, and the next commit removes it. If that's too much for a run's budget, the run stops and
  says how many pages it needs.
- Commands wait for the file's lock with no time limit, and say so after ten seconds. A scan holds it
  until all its output is taken, so feed edits from a scan to `apply`, which reads its input first,
  and not to `put`.
- A key can't hold a tab or a newline, and a value can't hold a newline. Either may be empty.
- Deleting a row that isn't there succeeds, and `apply` skips empty lines.
- An edit that fails with a disk error may still have happened.
