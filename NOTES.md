# Notes

## Open questions about the spec
None.

## Rules that must always hold
They all hold with `--event` and `--summary` too.

1. The variances that I'm shown are the ones with the highest restricted likelihood.
2. No variance is ever negative.
3. A variance at zero is plainly called a boundary estimate, and no other is.
4. If the assignments can't separate routines, judges and noise, allowing for any event means, I'm
   refused and told why. If they can, I'm not refused for my assignments.
5. A fit that hasn't converged is never shown as an answer.
6. Every score in my file is counted, or I'm told which line is wrong.
7. Adding the same amount to every score of one event moves that event's mean by that amount, and
   changes nothing else beyond rounding.
8. Whenever the `--summary` line gives percents, they add to 100, and each is within one point of its
   share in the full report.
9. A file that gets a report gets a `--summary` line, from the same fit, and any other file fails
   just as it does without the option.
10. A name with no letter or numeral is never counted, and I'm told its line.
11. Reordering my rows changes no variance beyond rounding, unless splits tie, and never turns
    seconds into minutes.

## Other rules
- A blank score is an error, and isn't skipped. A row with nothing in any cell is skipped, even
  above the header. Any other row has as many cells as the header.
- A blank or a ditto mark in place of a judge, a routine or an event is an error, and isn't filled
  in from the row above.
- Letters and numerals are those of Unicode's categories L and N. So `①` and the modifier letter `ʺ`
  are names, and an emoji or the circled `Ⓐ` isn't.
- Only the headings `judge`, `routine` and `score`, and the one that `--event` names, have to be
  unique.
- Only case and the spaces around a name are ignored. So "Ann Li" with two spaces is another judge,
  and so is the Turkish "IŞIK" beside "Işık".
- A quoted cell may run over several lines. Its row is refused if both quotes stand alone as ditto
  marks do, or if more than one of its lines reads as a whole row with a score. Otherwise it's one
  score, and if the cell holds a separator too, the report warns of its line.
- A judge may score the same routine twice. Each row counts as a score with its own noise, and the
  report names the first such line.
- A score is 0, or has a size from 1e-100 to 1e100, so that every variance fits in a float.
- If the scores have no noise at all, the report gives the limit of the fit, with the noise as a
  boundary estimate, and says so.
- Scores count as fitting exactly if they miss by no more than about 1e-15 of the largest score. An
  event whose scores are all the same doesn't count toward the largest.
- If every score is the same, all three variances are boundary estimates, and have no shares.
- If two different splits fit equally well, the report gives one, and warns of the other. Splits
  differ if any variance's share does, by 1% of itself. A second peak that's only slightly lower gets
  no warning, even if it blames the other source.
- Where a whole range of splits ties, the warning names the end that's furthest from the split shown,
  by the largest gap in any share. If both ends are as far, either will do. Of several separate peaks
  that tie, it names the furthest that has a variance at zero, or else the furthest.
- Groups that share no judge and no routine are fitted with one common mean, and the report says so.
  With events, that goes for groups in the same event, and is said only if an event has several.
- Scores that differ only between such groups are refused, since either routines or judges could
  explain them exactly.
- A variance so small that it adds less than the tolerance to the likelihood may be reported as zero.
- With events, the rules for boundary estimates, ties, exact fits, convergence and groups apply to
  what's left after the event means. So scores that differ only between events give three boundary
  estimates, and aren't refused.
- With a single event, every number is as without `--event`.
- A refusal that the event means cause has the word "event".
- An event's name is shown as it first appears, trimmed, with a space for each line break or other
  control character. CR LF is one line break, and a mark that changes the text's direction counts as
  a control character.
- The `--summary` line is never wrapped, and its counts have no thousands separators. If there are no
  shares, it says that there's no variation, and gives no percents.
- Its percents start from the unrounded shares, rounded down. The points that are left go, one each,
  to the shares that lost the largest fractions. Fractions within 0.0001 of a point count as equal,
  and then routines come first, then judges, then noise. If only the outer two of three fractions
  differ by more than that, each point goes to the first that's equal to the largest still waiting.
- A share that only rounds to 0% isn't called a boundary estimate.
