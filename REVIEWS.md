# Reviews

## 2027-01-07, at 3272619 (after `defrag --trim`)

Two bugs. Neither loses a row.

### 1. With a budget, `--trim` may never give back the free pages at the file's very end

    rows() { seq "$2" "$3" | awk -v op="$1" '{ printf op == "put" ? "%s\t%05d\t%080d\n" : "%s\t%05d\n", op, $1, $1 }'; }
    leaforder create t
    rows put 1 5000 | leaforder apply t;        leaforder defrag t --trim
    rows delete 1 1000 | leaforder apply t;     leaforder defrag t --trim
    rows delete 2200 5000 | leaforder apply t;  leaforder defrag t --trim --budget 40

**Right answer:** it gives back at least 68 pages. There's nothing to repack, so the ticket has it give
back "as many free pages as it can". The file's last 68 pages are free, and cutting them off moves
nothing and takes 3 writes. The same command with `--keep 23` added does just that. NOTES.md lets the
run stop at the 30 lowercase leaves, whose move the budget doesn't cover, but these pages lie past them.

**What it did,** and did again on each later run:

    after: 0 jumps in a full scan of 30 leaves, 86% full; 91 of 123 pages free
           0  ++.......................aabcdefgghijklmnnopqrsttuvwxyz.........
          64  ...........................................................
    gave back 0 pages (0 bytes)
    wrote 0 pages of 40 allowed in 0 steps; stopped, as the next step would write 42

### 2. With a large `--range`, edits turn a run of seconds into one of minutes

    leaforder create big
    awk 'BEGIN { for (i = 1; i <= 3000000; i++) printf "put\t%09d\t%080d\n", i * 7654321 % 99999989, i }' |
      leaforder apply big
    leaforder defrag big --range 100000 & run=$!
    i=0; while kill -0 $run 2> /dev/null; do i=$((i + 1)); leaforder put big zz $i; done

**Right answer:** README.md says "Edits in every pause don't make a run more than three times the
work", with no exception for any option. A large `--range` is the way to ask for one long ordered range.

**What it did:** 7 times the time, 20 times the CPU and 74 times the reads, for the same 295,693 writes.
It's about as bad with 250,000 rows, where 1.3 s became 12.8 s.

| `--range` | Beside puts | Time | CPU | Pages read |
|-|-|-|-|-|
| 100000 | no | 29 s | 10 s | 374,874 |
| 100000 | yes | 218 s | 210 s | 27,669,163 |
| 32 | no | 29 s | 10 s | 269,977 |
| 32 | yes | 35 s | 26 s | 1,089,271 |

### For the owner to decide
README.md or NOTES.md names each of these. I tried them, and they could hurt.

- **A trim gives back next to nothing after a purge of low keys** (the open question in NOTES.md). With
  the lowest 3,000 of 5,000 ordered rows deleted, it gave back 1 page, left 72 of 123 free, and said
  "finished". `shrink` then gave back all 72. Deleting every other low row has the same effect.
- **`put t k -h` stores nothing and exits with 0.** A script that forgets `--` loses that edit unawares.
- **A scan piped into `put` on the same file hangs,** once its output fills the pipe. It says that it's
  waiting after ten seconds, but holds up every other edit until it's killed.
- **Two kinds of damage pass `check`,** as rule 7 allows. With an `apply` of two rows killed and the
  file then cut by one byte, one row was new and one old. With an old copy of a leaf put back, `get`
  gave the old value. You've settled both already, and they're unchanged.

### What I tried, with nothing else found
- 720 random histories of edits, runs, trims and shrinks against a plain map, with pages of 256 to 4096
  bytes, long keys, and mixed options and budgets. 18,000 made-up files with any layout, bookmark and
  gap, each trimmed until nothing changed. I checked the rows, rules 2 and 8 to 10, `--keep`, the
  `gave back` count, and that repeated runs end.
- 1,910 real kills, at each write, cut and sync of a trim. Edits and scans beside two trims or shrinks
  at once, which were killed at random. Beside nonstop puts of one existing row, trims always reached
  the size that they did alone.
- A file that's cut short, copied over or renamed over during a run, reached by a link, or at its size
  limit. Closed and full outputs, a scan piped into `apply` or appended to its own file, and extreme options.
- I didn't try power cuts, and found no file on which a run stops for the limit on jumps and then trims.

## 2027-01-07, at 8f1b0de (a second look at the same code)

Two more bugs. Neither loses a row. The two above are still open.

### 1. Beside a loader that appends in the middle of the keys, a run doesn't end

    leaforder create t
    awk 'BEGIN { for (i = 1; i <= 5000; i++)
      printf "put\t%s/%05d\t%080d\n", i % 2 ? "log" : "user", i * i * i % 99989, i }' | leaforder apply t
    timeout 60 leaforder defrag t & run=$!
    n=100000000; while kill -0 $run 2> /dev/null; do
      seq $n $((n + 1999)) | awk '{ printf "put\tlog/x%s\t%080d\n", $1, $1 }' | leaforder apply t
      n=$((n + 2000))
    done

**Right answer:** it finishes in about 9 steps. NOTES.md says "A run that sees edits goes through its
ranges once, and leaves what they scattered to the next", and README.md that "Edits in every pause
don't make a run more than three times the work". The new `log/` keys only sort before the `user/` ones,
as they would for any table or tenant but the last.

**What it did:** it was still writing when I killed it, on a tree that had 165 leaves when it began.
Given `--budget 100000`, it spent all of that, in 1,271 steps. With a longer pause, a slow loader is enough.

| Rows added meanwhile | Default options, 2,000 rows a batch | `--pause 1s`, 1,000 rows a second |
|-|-|-|
| none | 0.1 s, 334 writes | 9 s, 334 writes |
| `zlog/x…`, past the last key | 0.2 s, 484 writes | 9 s, 491 writes |
| `log/x…` | killed after 60 s | killed after 300 s |

### 2. With very long keys, a run can grow the file by thousands of pages, for good

    leaforder create k
    seq 50000 -1 1 | awk '{ printf "put\t%01000d\t\n", $1 }' | leaforder apply k
    leaforder defrag k --trim

**Right answer:** about 25,003 pages, which held these rows in the same number of leaves. By rule 5, the
file "grows by only a few spare pages beyond what the rows need". README.md allows for "one step's new
branches" with long keys, but this growth is in proportion to the file.

**What it did:** it added 2,064 pages (8%), and a `shrink` afterward gave back none.

    before: 16,666 jumps in a full scan of 16,667 leaves, 73% full; 0 of 25,003 pages free
    after: 0 jumps in a full scan of 16,667 leaves, 73% full; 0 of 27,067 pages free

It's narrow. I saw it with keys of 900 and 1,000 bytes put in falling order, but not with keys of up to
800 bytes, or in random order.

### For the owner to decide
The notes allow both of these, but they could hurt.

- **Scans that overlap keep edits out.** Beside two loops of `scan` on a million rows, each scan taking
  0.25 s, one `put` was still waiting after 60 s. Beside one loop it took 0.1 s. Later scans go ahead of it.
- **On a file with an old copy of its header, a `put` cuts off live pages.** Put rows 1 to 1,000 in order,
  save page 0, put rows 1,001 to 5,000, and write the saved page back. `check` reports damage, but all the
  rows are still there, and the right header brings them back. `put t 00001 x` then exits with 0, and
  cuts the file from 219 pages to 45. That loses about 4,000 rows for good.

### What I tried, with nothing else found
- 31,000 power cuts in batches, runs, trims and shrinks. I replayed the built program's writes with any
  unsynced sectors and cuts lost, also during recovery, and checked the rows before and after another run.
- A 4.9 GB file of 65536-byte pages, with an `apply` killed once its 4.9 GB journal was written.
- 3,400 histories of plain runs after rising, falling, clustered and purged keys, with mixed row sizes,
  options and budgets. I checked the rows, the limit on jumps, and that repeated runs never go in a circle.
- 80 nights each of a log, a queue, 40 tenants, falling keys and random keys, with and without a budget and
  `--trim`. Times with the smallest and largest pages and keys. A shrink beside a loader, and how long a
  `put` waits during a run (0.2 s at most).
- Keys that aren't UTF-8 or that look like options, and a pipe, a folder or a device as the file.
