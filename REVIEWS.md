# Reviews

## 2027-01-06, at d9c9a01
Two bugs, one in reading and one in speed. I found no wrong fit of a file that was read rightly.
Below, `B1=7.8` means that judge B gave routine 1 a score of 7.8.

### Bugs
**1. A curled ditto mark is taken for a name, and the split is wrong.** The mark here is two
apostrophes that autocorrect has curled (U+2019 twice).

    judge,routine,score
    A,Mia,8.1
    B,’’,7.9
    C,’’,8.0
    A,Noor,9.0
    B,’’,8.5
    C,’’,8.7

- Right answer: exit 2, with "line 3: a ditto mark stands for a name". NOTES.md says that a ditto
  mark in place of a name is an error, and the same file with `''` or `”` gets that error.
- What it did: exit 0, with a third routine named `’’`. `--summary` gives routines 15%, judges 0% and
  noise 85%, with no warning. With the names written out, they get 88%, 8% and 4%. The full report
  has notes on groups and a repeated score, but none on the mark. `‘’` and the full-width `＂` give
  the same line, and `’’` in the judge column becomes another judge.

**2. The same scores take one second or three minutes, by the order of their rows.** This is the rota
from test/large.py, in which each judge overlaps only with the next few. It's far larger than one
meet, so few users will see it.

    import random
    random.seed(1)
    severity = [random.gauss(0, 0.2) for _ in range(10003)]
    quality = [random.gauss(13, 0.8) for _ in range(10000)]
    rows = [f"{j},{r},{quality[r] - severity[j] + random.gauss(0, 0.15):.2f}\n"
            for r in range(10000) for j in range(r, r + 4)]
    open("ordered.csv", "w").write("judge,routine,score\n" + "".join(rows))
    random.shuffle(rows)
    open("shuffled.csv", "w").write("judge,routine,score\n" + "".join(rows))

- Right answer: seconds for both. They're the same 40,000 scores, and README.md warns of minutes only
  where many judges mix freely, which these don't.
- What it did: ordered.csv took 0.9 s, and shuffled.csv took 176 s on an idle machine. Both gave the
  same line. Twelve rotas of half that size took under 3 s in order, and from 15 s to over a minute
  when shuffled.

### For the owner to decide
These keep to the rules as written, but could mislead a user.
- **Should a close second peak get a warning?** `A0=8.533 B1=7.8 C2=9.0 D2=8.9 A3=8.7 C4=8.8 D4=9.1
  E3=8.8` gives routines 92% and judges 0%. With `A0=8.534` it gives routines 0% and judges 92%.
  Neither warns, so a bulletin could blame the judges over a thousandth of a point.
- **Should the summary tell of repeated rows after all?** With the rows of examples/meet.csv pasted
  twice, its noise goes from 4% to 2%. As the ticket asks, the line leaves out the note, so only
  "26 scores" shows it.
- **Should invisible characters in a name be ignored?** A zero-width space after the first "Alvarez"
  in that file makes a fifth judge, and 85/11/4 becomes 87/9/4. The summary has no count of judges
  to show it. In the other direction, "Weiß" and "Weiss" count as one judge.
- **Should a file that may be cut short get a warning?** With its last score cut from `9.3` to `9.`
  or `9`, that file gives 83/13/4.
- **Should a semicolon file be refused if it mixes points and decimal commas?** `1.200` beside
  `950,5` is read as 1.2, though the point may mark thousands.

### What I tried
- 88,900 random small meets, with and without events. Refusals of assignments matched an exact test
  of rank. Means and standard errors matched a full-matrix likelihood of my own, whose search found
  no higher peak in the 43,000 with a finite likelihood. Every summary agreed with its report or its
  failure, and stayed the same when I shuffled the rows and shifted the events.
- Both sides of 1,091 sudden changes of split, 7,896 exact fits against the same scores with a trace
  of noise, and 5,557 full panels against percents in exact fractions, 1,699 of them with tied
  fractions. All agreed.
- 3,550 meets of up to 30,000 scores, including nested and barely separable ones, and 9,000 with
  noise only from the eighth digit on. None failed to converge, though README.md says that some may.
- README.md's large cases, on a busy machine: a million scores (54 s, 295 MB), a season (5 s), and
  1,000 judges who mix freely (202 s).
- Each separator, odd numbers and names, stray quotes, control characters, byte order marks, UTF-16,
  a file twice over, the report as input, a pipe, a folder, a full disk and bad options. A file whose
  lines end in CR alone is refused, with the reason. A stray quote that swallows a score is refused
  or warned of, in the summary too.
