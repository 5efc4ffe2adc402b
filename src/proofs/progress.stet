// Lemmas for the claims in progress.stet.
part of progress

proof fn count_before(all: [Date], earlier: [Date], date: Date, counts: fn(Date) -> Bool) {
  require is_permutation(earlier, all.filter(day => day < date))
  claim earlier.count(counts) == all.count(day => day < date and counts(day))

  prove earlier.count(counts) == all.filter(day => day < date).count(counts)

  count_filtered(all, date, counts)
}

proof fn count_filtered(all: [Date], date: Date, counts: fn(Date) -> Bool) {
  claim all.filter(day => day < date).count(counts) == all.count(day => day < date and counts(day))
}
