# Notes

## Open questions
None.

## Rules that must always hold
A *run* is one `defrag`, and a *shrink* is one `shrink`. A *trim* is the part of a run that `--trim`
adds, so the rules for runs cover it too.

1. A scan returns the same rows in the same order after every step of a run or a shrink, and after a
   kill or a power cut at any moment. So neither cuts off a page that's in use.
2. A run never moves or rewrites a range that's already ordered and full enough. A shrink may move
   one, but repacks nothing.
3. A run or a shrink never writes more pages than its budget.
4. I can edit between the steps of a run or a shrink, and an edit that succeeded is never lost. One
   that's cut short happens completely or not at all, unless its journal is then damaged too. A journal
   with a wrong checksum is ignored, so the pages that its commit had already written stay.
5. A run works inside the file, which grows by only a few spare pages beyond what the rows need, however
   long the keys. It doesn't grow for a range that fits in no hole. A shrink never lengthens it, but for
   one step's journal.
6. Runs get the job done, as far as rule 5 leaves them room, even with budgets that cover only one
   step, and then write nothing more. So do shrinks with the same `--keep` and nothing in between, which
   reach the size that one would, with no more jumps than the first found.
7. A damaged page is reported, and never shown as rows or made to pass for good, with two limits. An old
   copy of a page that fits its place in the tree may go unseen. And a journal with a wrong checksum is
   ignored, so half of the commit that it belonged to may pass for good. No command cuts off or writes
   over a page that the tree still points to, just because an old header says that the file is shorter.
   But an old header that leads to a sound tree can't be told from a good one, and that tree is then all
   that counts.
8. If no edits come between its steps, a run never leaves more jumps than it found, beyond one for
   each leaf by which it changes the number of leaves, and an allowance of 5. That holds
   after every step too, except in a run with no budget and nothing settled, which ends with no jumps.
9. With no edits, a finished shrink leaves no more free pages than `--keep`, and no more jumps than it
   found. Leaves that followed one another still do, and what `map` showed in capitals still is. One
   that's stopped or killed adds at most the allowance of 5 jumps.
10. With no edits, a run that finishes with `--trim` leaves no more jumps, and no longer a file, than it
    would without. A trim gives nothing back that would leave fewer free pages than `--keep`, and a run
    that stops before its repacking has finished gives nothing back at all.
11. A run's work stays in proportion to the tree that it began with, whatever its options, and wherever
    and however fast rows arrive.

## Other rules
- `--range` is the least length of an ordered range. A shorter stretch may be moved with its
  scattered neighbors, or moved out of another range's way, unless it's all that lies between two
  settled ranges or the tree's ends. A lone leaf there is moved if it's beside neither neighbor.
- The budget counts every page that's written: leaves, branches, the header, the journal, and
  undoing a commit that an earlier kill left half done. Cutting the file counts as no write.
- Without `--trim`, a run doesn't shrink the file. Pages that it frees are reused by later edits, or given
  back by a shrink.
- A run with no budget may stop early to keep rule 8. It says "finished, but found no room", and a
  second run can then do more. That counts as finished for `--trim`.
- A leaf is full enough if taking the next row would put it past `--fill` less `--slack`.
- A range is worse the more jumps it has per leaf, and the more of its leaves repacking would save.
- Neighboring ranges that each have fewer than three jumps and leaves to save, added together, are
  taken as one, from its start, whatever the budget.
- Repacking also spreads out scattered leaves that are fuller than `--fill`, which can grow the file.
- Whenever a run has added more branches than it has saved leaves, its steps pack the branches that they
  change. A step of one leaf goes without that if the budget doesn't cover it.
- A short range is left as it is if moving it would save neither a jump nor a leaf, as with the two
  halves of one split leaf. `map` still lists it.
- A range that fits in no hole, even once the file has grown by the leaves that repacking it adds, is
  left as it is, and the run says so. A large enough `--spare` makes room for it.
- If a run stops before it has placed `--range` leaves of a range, the next run continues there first,
  even if the rest of the range is in order or would gain nothing by itself.
- A run that sees edits goes through its ranges once, and leaves what they scattered to the next.
- Where edits have made more than eight leaves of one, a run passes over those, old rows and all. It
  repacks other new rows with the rest, until it has placed twice the bytes that the tree had. Then it says
  "finished", and leaves the rest to the next.
- If edits leave the tree with more leaves than twice the pages that the run began with and added, its
  trim moves nothing, and only cuts off the free pages at the end.
- A shrink writes nothing if no more than `--keep` pages are free, and moves no leaf if only branches
  lie past the new end. With no budget and no edits, it moves no leaf twice.
- Each step of a shrink cuts off the free pages at the file's end, but for those that `--keep` needs.
- A shrink with a budget carries on where the last one stopped, and only then goes back for pages that
  edits have freed since. One with no budget goes back first, so as to move no leaf twice.
- A shrink that sees edits, or a run, goes back once for the pages that they freed behind it. It then
  says "finished", and leaves any more to the next. It reports the pages that it cut off itself,
  whatever they added.
- A trim never cuts below the last leaf that `map` shows in capitals, even one that the same run has just
  placed. After a purge of the lowest keys, it takes a `shrink` to get the space back.
- A trim moves leaves that aren't settled, as well as branches, but never parts two that follow one
  another. Up to `--range` or `--spare` of those, whichever is more, go in one step, which the budget has
  to cover. More than that, or any that follow a settled leaf or lead up to one, stay where they are.
- A trim that can't afford its next move still cuts off the free pages at the file's end, but for those
  that `--keep` needs, if the budget covers that. Either way, it says what the move would write.
- A trim among edits goes back once, as a shrink does. If they twice come while it's only clearing the
  way for leaves that fit in no hole, it says "finished" too, and leaves the rest to the next.
- A trim doesn't carry on a stopped shrink's slide, and leaves its place in the header for the next shrink.
- With nothing to give back, a shrink or a trim writes nothing, so a killed commit's whole journal stays
  until the next commit. Anything else past the last page is cut off, and isn't counted as given back.
- While a commit is under way, or after it's killed, its journal makes the file longer. Readers see
  past it, and the next commit removes it. If that's too much for a budget, the run or the shrink
  stops and says how many pages it needs.
- If a file is longer than its header says, a command that could change it first reads every branch. If
  a good page lies past the end, with no whole journal, it reads every leaf too. Damage in any stops it.
- Commands wait for the file's lock with no time limit, and say so after ten seconds. A scan holds it
  until all its output is taken, so feed edits from a scan to `apply`, which reads its input first,
  and not to `put`.
- A key can't hold a tab or a newline, and a value can't hold a newline. Either may be empty.
- Deleting a row that isn't there succeeds, and `apply` skips empty lines.
- An edit that fails with a disk error may still have happened.
