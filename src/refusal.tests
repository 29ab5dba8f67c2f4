// Several actions can get the same refusal, and its explanation has to be true of each.
test "no explanation says which action was asked for" {
  explanation = each(Refusal.all).explanation
  for action in ["step", "raise", "lower", "switch", "open", "close", "trip", "band"] {
    expect not explanation.contains(action)
  }
}
