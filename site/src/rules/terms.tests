// Stet can't compare a reader that's written by hand with the old one, so this tries every value.
test "every rest that was saved in whole hours is read as those hours, and written back the same" {
  for hours in 0..=999 {
    saved = json.fill(`{"rest":?,"recovery":?}`, hours, 999 - hours)
    terms = json.decode<Terms>(saved)
    expect (terms.limit(:rest), terms.limit(:recovery)) == (hours * 60, (999 - hours) * 60)
    expect json.encode(terms) == saved
  }
}
