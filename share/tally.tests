test "a tally counts each verdict, and all of them" (verdicts: List<Verdict>) {
  tally = Tally(verdicts)
  for verdict in Verdict.all {
    expect tally.count_of(verdict) == verdicts.count(it => it == verdict)
  }

  expect tally.total() == verdicts.size
}
