# Reviews
Each review is as it was written. All five bugs in these two have since been mended, and the owner
wants no change for their other questions.

## 2027-01-07, at 2be375f
Three new bugs, one in the fit and two in speed. The two in the review below are still open.

### Bugs
**1. In a long chain of events, the split can be the opposite of the right one, with no warning.**
Each of 30 events has one routine and two judges, one of whom goes on to the next event. The first
event has a second routine, with judges of its own. That's an unusual layout, so few users will see it.

    import random
    random.seed(229)
    seats = [(j, 1, e) for e in range(30) for j in (e, e + 1)] + [("X", 2, 0), ("Y", 2, 0)]
    rows = [f"{j},{r},{random.randint(0, 100) / 10},{e}\n" for j, r, e in seats]
    open("chain.csv", "w").write("judge,routine,score,event\n" + "".join(rows))
    open("repeat.csv", "w").write("judge,routine,score,event\n" + "".join(rows + rows[-1:]))

Run each with `--event event`.
- Right answer for repeat.csv: an exact fit, with judges 100% (159.58), and routines and noise as
  boundary estimates. Events and judges match every score, the repeated one too, so the likelihood
  has no limit. In exact fractions, its log is -83.5 at a noise of 1e-40, and -14.5 at 1e-100.
- What it did: exit 0, with judges 0% and noise 100%, and "The fit converged. Restricted
  log-likelihood: -94.1845". Adding 1 to both scores of event 4 gives the right answer. That breaks
  rules 1 and 7. With seed 431, the noise is 1.0534e-26, and isn't called a boundary estimate.
- Right answer for chain.csv: noise 100% (9.4189), with two boundary estimates. A full-matrix
  likelihood peaks there, and the program says so too once 1 is added to event 4.
- What it did: exit 3, "it stopped improving before it reached a peak", even with
  `--max-iterations 100000`. That breaks rule 7.
- How often: with scores from 0 to 10 and no repeat, exit 3 came in 3 of 231 such chains of 30 events,
  and 13 of 201 with 60. With scores of about 8 ± 0.7, it came in none of 1,100.

**2. Three visiting judges turn a season's two seconds into ten minutes.** Each of 200 meets has its own
five judges. Each visitor scores one routine at 90 of the meets, which adds 270 rows to 100,000.

    import random
    random.seed(1)
    plain = [(f"J{meet}.{j}", r, meet) for meet in range(200) for r in range(100) for j in range(5)]
    visits = [(f"V{v}", 0, meet) for v in range(3) for meet in range(50 * v, 50 * v + 90)]
    effect = {}
    for name, rows in [("plain.csv", plain), ("visited.csv", plain + visits)]:
        with open(name, "w") as file:
            print("judge,routine,score,meet", file=file)
            for judge, r, meet in rows:
                score = (effect.setdefault((meet, r), random.gauss(13, 0.8))
                         + effect.setdefault(judge, random.gauss(0, 0.2)) + random.gauss(0, 0.15))
                print(f"{judge},R{meet}.{r},{score:.2f},M{meet}", file=file)

- Right answer: seconds for both. README.md warns of minutes only where many judges mix freely, and
  here just three leave their own meet. Sending a few judges round is a natural way to compare panels.
- What it did: with `--event meet`, plain.csv took 1.9 s, and visited.csv took 635 s, partly beside
  other runs. Without the option, they took 1.2 s and 156 s. All four gave 91/6/3. Unlike the earlier
  review's slow file, these aren't shuffled.

**3. `--event` turns half a second into over a minute, on 16,000 scores in order.** This is the rota
from test/large.py, cut into 200 events.

    import random
    random.seed(1)
    severity = [random.gauss(0, 0.2) for _ in range(4003)]
    quality = [random.gauss(13, 0.8) for _ in range(4000)]
    rows = [f"{j},{r},{quality[r] - severity[j] + random.gauss(0, 0.15):.2f},{r // 20}\n"
            for r in range(4000) for j in range(r, r + 4)]
    open("rota.csv", "w").write("judge,routine,score,event\n" + "".join(rows))

- Right answer: seconds. No judge works in more than two events, and README.md gives 2 to 7 seconds
  for six times the scores in as many events.
- What it did: 0.5 s without the option, and 76 s with `--event event`. Both gave 91/6/3. Bug 1's
  chain, with 150 events and only 303 scores, took up to 30 s.

### For the owner to decide
- **Should one agreement be enough for an exact fit?** `A1=9.1 A2=9.0 A3=9.2 B4=7.1 B5=7.0 B6=7.2
  A7=8.1 B7=8.1` gives routines 100% and judges 0%, because the only routine with two judges got the
  same score from both. With `B7=8.0` it gives routines 0% and judges 83%. The first line does say
  that the fit is exact, but not that one pair of scores decided it.
- **Which ditto marks should count?** Beside the earlier review's, `»`, `-//-`, `´´`, `‟`, `ditto` and
  `do.` are each taken for a name, and give the same wrong 15/0/85 on its file.

### What I tried
- 180,000 lopsided meets of up to 40 scores (stars, trees, and blocks with loners), with outliers and
  far-apart variances. All that weren't refused converged. In the 129,000 with a finite likelihood,
  a full-matrix search of my own found no higher peak.
- 43,700 full panels whose best variance is zero with no slope there, by exact fractions. Each had the
  right variances and boundary estimates, and no false tie.
- 30,000 chains, rings and trees of up to 30 events, many of them exact fits, against the same scores
  rescaled and shifted. One differed, which led to bug 1.
- 47,000 rewritings of examples/events.csv, with other separators, column orders, padding, line
  endings, empty rows and notes over several lines. Each good one gave the same report, and each with
  one bad row named its line. With tabs, a quoted cell that starts with a tab and ends with a line
  break is refused as a pair of ditto marks.
- Other large shapes, each of which took under 13 s: 10,000 events, an audience of 20,000 judges,
  100,000 routines with almost no second scores, 100,000 notes over two lines, 16,384 columns, and a
  million empty rows.
- A link, a pipe by name, odd file names, closed input and output, and repeated or huge options.

## 2027-01-06, at d9c9a01
Two bugs, one in reading and one in speed. I found no wrong fit of a file that was read rightly.
Below, `B1=7.8` means that judge B gave routine 1 a score of 7.8.

### Bugs
**1. A curled ditto mark is taken for a name, and the split is wrong.** The mark here is two
apostrophes that autocorrect has curled (U+2019 twice).

    judge,routine,score
    A,Mia,8.1
    B,’’,7.9
    C,’’,8.0
    A,Noor,9.0
    B,’’,8.5
    C,’’,8.7

- Right answer: exit 2, with "line 3: a ditto mark stands for a name". NOTES.md says that a ditto
  mark in place of a name is an error, and the same file with `''` or `”` gets that error.
- What it did: exit 0, with a third routine named `’’`. `--summary` gives routines 15%, judges 0% and
  noise 85%, with no warning. With the names written out, they get 88%, 8% and 4%. The full report
  has notes on groups and a repeated score, but none on the mark. `‘’` and the full-width `＂` give
  the same line, and `’’` in the judge column becomes another judge.

**2. The same scores take one second or three minutes, by the order of their rows.** This is the rota
from test/large.py, in which each judge overlaps only with the next few. It's far larger than one
meet, so few users will see it.

    import random
    random.seed(1)
    severity = [random.gauss(0, 0.2) for _ in range(10003)]
    quality = [random.gauss(13, 0.8) for _ in range(10000)]
    rows = [f"{j},{r},{quality[r] - severity[j] + random.gauss(0, 0.15):.2f}\n"
            for r in range(10000) for j in range(r, r + 4)]
    open("ordered.csv", "w").write("judge,routine,score\n" + "".join(rows))
    random.shuffle(rows)
    open("shuffled.csv", "w").write("judge,routine,score\n" + "".join(rows))

- Right answer: seconds for both. They're the same 40,000 scores, and README.md warns of minutes only
  where many judges mix freely, which these don't.
- What it did: ordered.csv took 0.9 s, and shuffled.csv took 176 s on an idle machine. Both gave the
  same line. Twelve rotas of half that size took under 3 s in order, and from 15 s to over a minute
  when shuffled.

### For the owner to decide
These keep to the rules as written, but could mislead a user.
- **Should a close second peak get a warning?** `A0=8.533 B1=7.8 C2=9.0 D2=8.9 A3=8.7 C4=8.8 D4=9.1
  E3=8.8` gives routines 92% and judges 0%. With `A0=8.534` it gives routines 0% and judges 92%.
  Neither warns, so a bulletin could blame the judges over a thousandth of a point.
- **Should the summary tell of repeated rows after all?** With the rows of examples/meet.csv pasted
  twice, its noise goes from 4% to 2%. As the ticket asks, the line leaves out the note, so only
  "26 scores" shows it.
- **Should invisible characters in a name be ignored?** A zero-width space after the first "Alvarez"
  in that file makes a fifth judge, and 85/11/4 becomes 87/9/4. The summary has no count of judges
  to show it. In the other direction, "Weiß" and "Weiss" count as one judge.
- **Should a file that may be cut short get a warning?** With its last score cut from `9.3` to `9.`
  or `9`, that file gives 83/13/4.
- **Should a semicolon file be refused if it mixes points and decimal commas?** `1.200` beside
  `950,5` is read as 1.2, though the point may mark thousands.

### What I tried
- 88,900 random small meets, with and without events. Refusals of assignments matched an exact test
  of rank. Means and standard errors matched a full-matrix likelihood of my own, whose search found
  no higher peak in the 43,000 with a finite likelihood. Every summary agreed with its report or its
  failure, and stayed the same when I shuffled the rows and shifted the events.
- Both sides of 1,091 sudden changes of split, 7,896 exact fits against the same scores with a trace
  of noise, and 5,557 full panels against percents in exact fractions, 1,699 of them with tied
  fractions. All agreed.
- 3,550 meets of up to 30,000 scores, including nested and barely separable ones, and 9,000 with
  noise only from the eighth digit on. None failed to converge, though README.md says that some may.
- README.md's large cases, on a busy machine: a million scores (54 s, 295 MB), a season (5 s), and
  1,000 judges who mix freely (202 s).
- Each separator, odd numbers and names, stray quotes, control characters, byte order marks, UTF-16,
  a file twice over, the report as input, a pipe, a folder, a full disk and bad options. A file whose
  lines end in CR alone is refused, with the reason. A stray quote that swallows a score is refused
  or warned of, in the summary too.
