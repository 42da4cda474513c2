# Notes

## Open questions about the spec
- **May a judge score the same routine twice?** The spec doesn't say. The model allows it, so each
  row counts as a score with its own noise. It may be a row that was entered twice, so the report
  names the first such line.
- **What if the scores have no noise at all?** Then the likelihood grows without limit as the noise
  variance goes to zero, and strictly has no maximum. The report gives the limit of the fit, with the
  noise as a boundary estimate, and says so.
- **What if two different splits fit equally well?** That happens in tiny or symmetric files. The
  report gives one, and warns of the other. Splits differ if any variance's share does, by 1% of
  itself. A second peak that's only slightly lower gets no warning, even if it blames the other source.
- **What if scores differ only between groups that share no judge and no routine?** Either routines
  or judges could explain them exactly, so the meet is refused, though the spec only refuses
  assignments. The alternative is the limit of the fit, which blames whichever there are fewer of.
- **How alike must two names be?** Only case and the spaces around them are ignored. So "Ann Li" with
  two spaces is another judge, and so is the Turkish "IŞIK" beside "Işık". Only the report's counts
  show it. The alternative is to list the judges in the report.
- **May a quoted cell run over several lines?** CSV allows it, but two stray quotes, such as ditto
  marks, would hide the scores between them. So such a row is refused if both quotes stand alone as
  ditto marks do, or if more than one of its lines reads as a whole row with a score. Otherwise it's
  one score, and if the cell holds a separator too, the report warns of its line.

## Rules that must always hold
1. The variances that I'm shown are the ones with the highest restricted likelihood.
2. No variance is ever negative.
3. A variance at zero is plainly called a boundary estimate, and no other is.
4. If the assignments can't separate routines, judges and noise, I'm refused and told why. If they
   can, I'm not refused for my assignments.
5. A fit that hasn't converged is never shown as an answer.
6. Every score in my file is counted, or I'm told which line is wrong.

## Other rules
- A blank score is an error, and isn't skipped. A row with nothing in any cell is skipped, even
  above the header. Any other row has as many cells as the header.
- A ditto mark in place of a judge or a routine is an error, and isn't filled in from the row above.
- Only the headings `judge`, `routine` and `score` have to be unique.
- A score is 0, or has a size from 1e-100 to 1e100, so that every variance fits in a float.
- Scores count as fitting exactly if they miss by no more than about 1e-15 of the largest score.
- If every score is the same, all three variances are boundary estimates, and have no shares.
- Groups that share no judge and no routine are fitted with one common mean, and the report says so.
- A variance so small that it adds less than the tolerance to the likelihood may be reported as zero.
