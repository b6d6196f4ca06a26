# Reviews

## 2027-01-07, at 3272619 (after `defrag --trim`)

Two bugs. Neither loses a row.

### 1. With a budget, `--trim` may never give back the free pages at the file's very end

    rows() { seq "$2" "$3" | awk -v op="$1" '{ printf op == "put" ? "%s\t%05d\t%080d\n" : "%s\t%05d\n", op, $1, $1 }'; }
    leaforder create t
    rows put 1 5000 | leaforder apply t;        leaforder defrag t --trim
    rows delete 1 1000 | leaforder apply t;     leaforder defrag t --trim
    rows delete 2200 5000 | leaforder apply t;  leaforder defrag t --trim --budget 40

**Right answer:** it gives back at least 68 pages. There's nothing to repack, so the ticket has it give
back "as many free pages as it can". The file's last 68 pages are free, and cutting them off moves
nothing and takes 3 writes. The same command with `--keep 23` added does just that. NOTES.md lets the
run stop at the 30 lowercase leaves, whose move the budget doesn't cover, but these pages lie past them.

**What it did,** and did again on each later run:

    after: 0 jumps in a full scan of 30 leaves, 86% full; 91 of 123 pages free
           0  ++.......................aabcdefgghijklmnnopqrsttuvwxyz.........
          64  ...........................................................
    gave back 0 pages (0 bytes)
    wrote 0 pages of 40 allowed in 0 steps; stopped, as the next step would write 42

### 2. With a large `--range`, edits turn a run of seconds into one of minutes

    leaforder create big
    awk 'BEGIN { for (i = 1; i <= 3000000; i++) printf "put\t%09d\t%080d\n", i * 7654321 % 99999989, i }' |
      leaforder apply big
    leaforder defrag big --range 100000 & run=$!
    i=0; while kill -0 $run 2> /dev/null; do i=$((i + 1)); leaforder put big zz $i; done

**Right answer:** README.md says "Edits in every pause don't make a run more than three times the
work", with no exception for any option. A large `--range` is the way to ask for one long ordered range.

**What it did:** 7 times the time, 20 times the CPU and 74 times the reads, for the same 295,693 writes.
It's about as bad with 250,000 rows, where 1.3 s became 12.8 s.

| `--range` | Beside puts | Time | CPU | Pages read |
|-|-|-|-|-|
| 100000 | no | 29 s | 10 s | 374,874 |
| 100000 | yes | 218 s | 210 s | 27,669,163 |
| 32 | no | 29 s | 10 s | 269,977 |
| 32 | yes | 35 s | 26 s | 1,089,271 |

### For the owner to decide
README.md or NOTES.md names each of these. I tried them, and they could hurt.

- **A trim gives back next to nothing after a purge of low keys** (the open question in NOTES.md). With
  the lowest 3,000 of 5,000 ordered rows deleted, it gave back 1 page, left 72 of 123 free, and said
  "finished". `shrink` then gave back all 72. Deleting every other low row has the same effect.
- **`put t k -h` stores nothing and exits with 0.** A script that forgets `--` loses that edit unawares.
- **A scan piped into `put` on the same file hangs,** once its output fills the pipe. It says that it's
  waiting after ten seconds, but holds up every other edit until it's killed.
- **Two kinds of damage pass `check`,** as rule 7 allows. With an `apply` of two rows killed and the
  file then cut by one byte, one row was new and one old. With an old copy of a leaf put back, `get`
  gave the old value. You've settled both already, and they're unchanged.

### What I tried, with nothing else found
- 720 random histories of edits, runs, trims and shrinks against a plain map, with pages of 256 to 4096
  bytes, long keys, and mixed options and budgets. 18,000 made-up files with any layout, bookmark and
  gap, each trimmed until nothing changed. I checked the rows, rules 2 and 8 to 10, `--keep`, the
  `gave back` count, and that repeated runs end.
- 1,910 real kills, at each write, cut and sync of a trim. Edits and scans beside two trims or shrinks
  at once, which were killed at random. Beside nonstop puts of one existing row, trims always reached
  the size that they did alone.
- A file that's cut short, copied over or renamed over during a run, reached by a link, or at its size
  limit. Closed and full outputs, a scan piped into `apply` or appended to its own file, and extreme options.
- I didn't try power cuts, and found no file on which a run stops for the limit on jumps and then trims.
