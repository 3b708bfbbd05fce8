# Reviews

## 2027-01-08, after `--work` was added

I found no wrong answer, lost data or panic. One kind of county makes `plan` far too slow.

### What I tried
- 29,000 random towns against a separate model of `plan`, with `--work`, budgets at and beside a
  line's total, tied and extreme costs, repeated rows and shuffled surveys.
- 1,800 counties of up to 70,000 corners against a separate search, for `width`, `places`, `cut-off`
  and a plan's step 0. They had long, accented and nearly equal ids, quoted notes and either line ending.
- Odd options and CSV files, links, pipes, a full disk, reports fed back in, and files that were
  replaced or rewritten during a run. Each flipped bit and each shortening of the demo's index was refused.
- The speed of `plan` on about 220 grids, mazes and country roads. With 100,000 corners and a sixth of
  them cut off, none took over 4 s.

### Bug: a whole plan takes minutes and gigabytes if a district is unsurveyed and has costs
This makes a county the size of README.md's large one, with 2 million corners and 2,025 polling places.
A district of a sixth of its corners hasn't been surveyed, and the chair fits everywhere else. Costs are
from 100 to 9,000, and each block votes at the place in its own precinct. Save it as county.py:

```python
import random, sys
N, U, P = map(int, sys.argv[1:])  # corners a side, unsurveyed corners a side, places a side
random.seed(1)
s, p, b = (open(name + ".csv", "w") for name in ("segments", "places", "blocks"))
s.write("segment,from,to,width_mm,steps,cost\n")
p.write("place,corner\n")
b.write("block,corner,place\n")
for x in range(N):
    for y in range(N):
        b.write(f"b{x}-{y},c{x}-{y},P{x * P // N}-{y * P // N}\n")
        for u, v in (x + 1, y), (x, y + 1):
            if max(u, v) < N:
                found = "," if max(x, y) < U else "1500,0"
                s.write(f"s{x}-{y}-{u},c{x}-{y},c{u}-{v},{found},{random.randint(100, 9000)}\n")
for x in range(P):
    for y in range(P):
        p.write(f"P{x}-{y},c{(2 * x + 1) * N // (2 * P)}-{(2 * y + 1) * N // (2 * P)}\n")
```

    $ python3 county.py 1415 578 45
    $ stepfree plan segments.csv places.csv blocks.csv --chair 915

**It should take seconds.** A survey that's still under way is ordinary input. The same county takes
2.5 s without its `cost` column, and README.md gives 29 s for a county of this size that has random
costs and nearly six times as many rows cut off.

**It took 129 s and 2.8 GB**, and it's worse with fewer polling places:

| county.py | Corners | Places | Rows cut off | With costs | Without that column |
|-|-|-|-|-|-|
| `1415 578 45` | 2 million | 2,025 | 333,760 | 129 s, 2.8 GB | 2.5 s, 320 MB |
| `1415 578 10` | 2 million | 100 | 334,068 | stopped after 400 s, at 7.3 GB | 5.5 s, 320 MB |
| `500 500 3` | 250,000 | 9 | 249,991 | 187 s, 3.7 GB | 1.8 s, 180 MB |

The last two rows were timed with other runs on the machine. README.md warns of a chair that fits no
segment, which covers the last row but not the others. Its warning about long jobs doesn't cover them
either, since the first plan has 333,066 steps in 334,084 lines. A budget that ends the plan early
avoids the wait: the first county took 4 s with `--budget 100000000`, an eighth of the whole cost.

### For the owner to decide
Each of these follows README.md or NOTES.md, but could hurt a user. None gives a warning.

1. **Should `plan` take a budget when it finds no `cost` column?** With the heading `cost_usd`, every
   segment costs 1, so `--budget 100` planned a segment that's priced at 5,000.
2. **Should a segment that needs two kinds of work be in neither fund's plan?** If the only way to a
   block is 800 mm wide and has steps, `--work ramp` and `--work widen` both give step 0 alone. The
   ticket leaves out only a segment that needs none of the given work, but listing this one as `ramp`
   would make `still_cut_off` false. This is the open question in NOTES.md.
3. **Should `--work` be allowed twice?** `--work widen --work ramp` plans only ramps, and
   `--work bogus --work ramp` exits with 0.
4. **Should a plan for `--work survey` count its rows as reconnected?** It does, though what the survey
   finds may need a ramp or widening from another fund.
5. **Should `build` replace a file that isn't an index?** `--out places.csv` destroyed the places.

The owner has already accepted ditto marks and files cut short, but they now reach plans too. If `cost`
is the last column, a last cell of `5000` that's cut to `50` is planned within `--budget 100`.

## 2027-01-08, a second review of the same code

I found no wrong answer or lost data. A second kind of county makes `plan` far too slow.

### What I tried
- 158 counties of 1 to 532,545 corners, with sizes at and beside those where the index is divided into
  parts, against known answers for `width`, `places`, `cut-off` and a plan's step 0. They had widths up to
  250 km, ids such as URLs and UUIDs, and ran on 1 to 7 cores.
- The limits: 250 million segments built in 31 s and gave the right answers, and one more was refused.
  Files with only a heading work too.
- 2,800 plans for towns of up to 1,200 corners, some with 30 entrances to a place, against a separate model.
  With a step's `spent` as the budget, 21,000 plans were each exactly the whole plan down to that step.
- 150 surveys with notes of up to 1 MB, a whole survey inside a note, 400 columns, or 300,000 blank rows
  above the heading. Each gave the same index and plan as the plain file, or its mistake's right line.
- Lines that end in CR alone, stray quotes, closed output, and ids that look like options or formulas.
- The speed of `plan` where a voter may use any of 2,025 entrances, and where a river divides the county.

### Bug: a few rows that vote across a river make a whole plan take minutes
This makes a county the size of README.md's large one, with 2 million corners, 1,936 polling places and a
sixth of its rows cut off. A river divides it, and each footbridge has stairs at both ends. Each block
votes in its own precinct, except for K on the bank, which vote just across the river. Save it as river.py:

```python
import random, sys
N, P, K = map(int, sys.argv[1:4])  # corners a side, places a side, rows that vote over the river
random.seed(1)
s, p, b = (open(name + ".csv", "w") for name in ("segments", "places", "blocks"))
s.write("segment,from,to,width_mm,steps\n")
p.write("place,corner\n")
b.write("block,corner,place\n")
strays = {(N // 2 - 1, (2 * k + 1) * N // (2 * K)) for k in range(K)}
for y in range(N):
    for x in range(N):
        precinct = P // 2 if (x, y) in strays else x * P // N
        b.write(f"b{x}-{y},c{x}-{y},P{precinct}-{y * P // N}\n")
        for u, v in (x + 1, y), (x, y + 1):
            if x < u == N // 2:
                if y % 50 == 0:  # a footbridge, with stairs at each end
                    s.write(f"up{y},c{x}-{y},deck{y},1500,20\ndown{y},deck{y},c{u}-{v},1500,20\n")
            elif max(u, v) < N:
                s.write(f"s{x}-{y}-{u},c{x}-{y},c{u}-{v},{800 if random.random() < 0.43 else 1500},0\n")
for x in range(P):
    for y in range(P):
        p.write(f"P{x}-{y},c{(2 * x + 1) * N // (2 * P)}-{(2 * y + 1) * N // (2 * P)}\n")
```

    $ python3 river.py 1416 44 10
    $ stepfree plan segments.csv places.csv blocks.csv --chair 915

**It should take seconds.** A precinct that reaches across a river or a highway is ordinary input. With
K = 0 the same survey takes 2 s, and the ten rows add only the two ramps of one bridge to a plan of
95,861 segments.

**It took 352 s.** Changing the place in just one of the 2 million rows is enough to show it:

| river.py | Rows cut off | Time | With K = 0 |
|-|-|-|-|
| `1416 44 1` | 315,996 | 27 s | 2.2 s |
| the same, with the blocks' rows shuffled | 315,996 | 139 s | 3.1 s |
| `1416 44 10` | 316,001 | 352 s | 2.2 s |
| the same, with random costs from 100 to 9,000 | 316,001 | stopped after 500 s, at 3.8 GB | 8.4 s |
| `708 22 22`, which has 500,000 corners | 77,245 | 35 s | |

The second and fourth rows were timed with other runs on the machine.

This isn't the first review's case, so check a fix against both. Here everything has been surveyed, no
`cost` column is needed, and without one the memory stays under 500 MB. README.md's warning about many
groups with long jobs doesn't cover it, since one group with a job of two segments is enough. At the plan
ticket's 100,000 corners, the worst that I found took 2.1 s (`316 44 44`). A small budget avoids the wait:
`1416 44 10` took 2 s with `--budget 10000`.

### For the owner to decide
None of the first three gives a warning.

1. **Should README.md warn that two places with one name become one place?** If two buildings are both
   listed as `School`, a block that can reach only the wrong one isn't listed as cut off.
2. **Should a file with a `block` column be accepted as the places?** Its corners are taken for entrances.
   If they're all on the map, `cut-off INDEX blocks.csv blocks.csv` lists nobody, and exits with 0.
3. **Should the segment to survey be one that could help?** Take `road,A,B,600,` and `lane,A,B,2000,`,
   whose steps are both blank. For a chair of 915 mm, `width` and `cut-off` name `road`, though it's
   already known to be too narrow and only `lane` could fit.
4. **Should `plan` refuse a survey that's too large for it?** With 108 million segments, as many corners
   and corner ids of 36 characters, it panicked with exit code 101, though that's within NOTES.md's limit
   and `build` took it. With 55 million it worked. No county is that large, so I don't count it as a bug.
