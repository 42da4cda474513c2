# Notes

## Rules that must always hold
1. The variances that I'm shown are the ones with the highest restricted likelihood.
2. No variance is ever negative.
3. A variance at zero is plainly called a boundary estimate, and no other is.
4. If the assignments can't separate routines, judges and noise, allowing for any event means, I'm
   refused and told why. If they can, I'm not refused for my assignments.
5. A fit that hasn't converged is never shown as an answer.
6. Every score in my file is counted, or I'm told which line is wrong.
7. Adding the same amount to every score of one event moves that event's mean by that amount, and
   changes nothing else beyond rounding.
8. Whenever the `--summary` line gives percents, they add to 100, and each is within one point of its
   share in the full report.
9. A file that gets a report gets a `--summary` line, from the same fit, and any other file fails
   just as it does without the option.
10. A name with no letter or numeral is never counted, and I'm told its line.
11. Reordering my rows changes no variance beyond rounding, unless splits tie, and never turns
    seconds into minutes.

## Other rules
- **Rows.** A row with nothing in any cell is skipped, even above the header. Any other row has as
  many cells as the header.
- **Headings.** Only `judge`, `routine` and `score`, and the one that `--event` names, have to be
  unique.
- **Scores.** A score is 0, or has a size from 1e-100 to 1e100, so that every variance fits in a
  float. A blank score is an error, and isn't skipped.
- **Names.** Letters and numerals are those of Unicode's categories L and N. So `①` and the modifier
  letter `ʺ` are names, and an emoji or the circled `Ⓐ` is a ditto mark. Neither a ditto mark nor a
  blank is filled in from the row above. Nothing but case and the spaces around a name is ignored,
  so "Ann Li" with two spaces is another judge, and so is the Turkish "IŞIK" beside "Işık".
- **Quoted cells over several lines.** The row is refused if each quote stands alone, as if it were
  a whole cell, or if more than one of the row's lines reads as a whole row with a score. Otherwise
  it's one score, and if the cell holds a separator too, the report warns of its line.
- **Repeats.** A judge may score the same routine twice. Each row counts as a score with its own
  noise, and the report names the first such line.
- **Exact fits.** Scores fit exactly if they miss by no more than about 1e-15 of the largest score.
  An event whose scores are all the same doesn't count toward the largest. Scores that are all the
  same, or differ only between events, aren't refused: they give three boundary estimates, and no
  shares.
- **Tiny variances.** A variance that adds less than the tolerance to the likelihood may be reported
  as zero.
- **Ties.** Two splits differ if any variance's share does, by 1% of itself. A second peak that's
  only slightly lower gets no warning, even if it blames the other source. The end of a range of
  ties that's furthest from the split shown is the one with the largest gap in any share, and if
  both ends are as far, either will do. Of several separate peaks that tie, the warning names the
  furthest that has a variance at zero, or else the furthest.
- **Groups.** Groups that share no judge and no routine are fitted with one common mean, or with
  their event's. The report says so, but with events only if some event has several groups.
- **Refusals.** A refusal that the event means cause has the word "event".
- **Events' names.** A name is shown as it first appears, trimmed, with a space for each line break
  or other control character. CR LF is one line break, and a mark that changes the text's direction
  counts as a control character.
- **The summary's line.** It's never wrapped, and its counts have no thousands separators.
- **The summary's rounding.** It starts from the unrounded shares, and no share gets more than one
  of the points that are left. Fractions within 0.0001 of a point count as equal, and then routines
  come first, then judges, then noise. If only the outer two of three fractions differ by more than
  that, each point goes to the first that's equal to the largest still waiting.
