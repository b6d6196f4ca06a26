# Notes

## Open questions
None.

## Rules that must always hold
A *run* is one `defrag`, and a *shrink* is one `shrink`. A *trim* is the part of a run that `--trim`
adds, so the rules for runs cover it too.

1. A scan returns the same rows in the same order after every step of a run or a shrink, and after a
   kill or a power cut at any moment. So neither cuts off a page that's in use.
2. A run never moves or rewrites a range that's already ordered and full enough. A shrink may move
   one, but repacks nothing.
3. A run or a shrink never writes more pages than its budget. That counts leaves, branches, the header,
   the journal, and undoing a commit that an earlier kill left half done. Cutting the file is no write.
4. I can edit between the steps of a run or a shrink, and an edit that succeeded is never lost. One
   that's cut short happens completely or not at all, unless its journal is then damaged too. A journal
   with a wrong checksum is ignored, so the pages that its commit had already written stay.
5. A run works inside the file, which grows by only a few spare pages beyond what the rows need, however
   long the keys. It doesn't grow for a range that fits in no hole. A shrink never lengthens it, but for
   one step's journal.
6. Runs get the job done, as far as rule 5 leaves them room, even with budgets that cover only one
   step, and then write nothing more. So do shrinks with the same `--keep` and nothing in between, which
   reach the size that one would, with no more jumps than the first found.
7. A damaged page is reported, and never shown as rows or made to pass for good, with two limits. An old
   copy of a page that fits its place in the tree may go unseen. And a journal with a wrong checksum is
   ignored, so half of the commit that it belonged to may pass for good. No command cuts off or writes
   over a page that the tree still points to, just because an old header says that the file is shorter.
   But an old header that leads to a sound tree can't be told from a good one, and that tree is then all
   that counts.
8. If no edits come between its steps, a run never leaves more jumps than it found, beyond one for
   each leaf by which it changes the number of leaves, and an allowance of 5. That holds
   after every step too, except in a run with no budget and nothing settled, which ends with no jumps.
9. With no edits, a finished shrink leaves no more free pages than `--keep`, and no more jumps than it
   found. Leaves that followed one another still do, and what `map` showed in capitals still is. One
   that's stopped or killed adds at most the allowance of 5 jumps.
10. With no edits, a run that finishes with `--trim` leaves no more jumps, and no longer a file, than it
    would without. A trim gives nothing back that would leave fewer free pages than `--keep`, and a run
    that stops before its repacking has finished gives nothing back at all.
11. A run's work stays in proportion to the tree that it began with, whatever its options, and wherever
    and however fast rows arrive.

## Other rules
README.md gives the limits, which aren't repeated here.

### Runs
- A leaf is full enough if taking the next row would put it past `--fill` less `--slack`. Repacking also
  spreads out scattered leaves that are fuller than `--fill`, which can grow the file.
- Fewer than `--range` leaves in order may be moved with their scattered neighbors, or out of another
  range's way, unless they're all that lies between two settled ranges or the tree's ends. A lone leaf
  there is moved if it's beside neither neighbor.
- A range is worse the more jumps it has per leaf, and the more of its leaves repacking would save.
  Neighboring ranges that each have fewer than three jumps and leaves to save, added together, are taken
  as one, from its start, whatever the budget.
- A short range is left as it is if moving it would save neither a jump nor a leaf, as with the two
  halves of one split leaf. `map` still lists it.
- If a run stops before it has placed `--range` leaves of a range, the next run continues there first,
  even if the rest of the range is in order or would gain nothing by itself.
- Whenever a run has added more branches than it has saved leaves, its steps pack the branches that they
  change. A step of one leaf goes without that if the budget doesn't cover it.
- A run that sees edits goes through its ranges once, and leaves what they scattered to the next. Where
  they've made more than eight leaves of one, it passes over those, old rows and all. If they leave the
  tree with more leaves than twice the pages that the run began with and added, its trim moves nothing,
  and only cuts off the free pages at the end.

### Shrinks and trims
- Each step cuts off the free pages at the file's end, but for those that `--keep` needs.
- With nothing to give back, neither writes anything, so a killed commit's whole journal stays until the
  next commit. Anything else past the last page is cut off, and isn't counted as given back.
- One that sees edits, or a run, goes back once for the pages that they freed behind it. It then says
  "finished", and leaves any more to the next. So does a trim if they twice come while it's only clearing
  the way for leaves that fit in no hole. It reports the pages that it cut off itself, whatever they added.
- A shrink moves no leaf if only branches lie past the new end. With no budget and no edits, it moves no
  leaf twice.
- A shrink with a budget carries on a stopped one's slide, and only then goes back for pages that edits
  have freed since. One with no budget goes back first. A trim leaves the slide for the next shrink.

### Edits and kills
- A key can't hold a tab or a newline, and a value can't hold a newline. Either may be empty.
- Deleting a row that isn't there succeeds, and `apply` skips empty lines.
- An edit that fails with a disk error may still have happened.
- While a commit is under way, or after it's killed, its journal makes the file longer. Readers see
  past it, and the next commit removes it. If that's too much for a budget, the run or the shrink
  stops and says how many pages it needs.
- If a file is longer than its header says, a command that could change it first reads every branch. If
  a good page lies past the end, with no whole journal, it reads every leaf too. Damage in any stops it.
