import ./model

test "the threats are the open boats that beat her from some places left, but not all" (
  seed: u64,
  size: model.FleetSize,
) {
  regatta = model.what_if_from(seed, size)
  finale = Finale(regatta)
  outcomes = model.all_outcomes(regatta)
  for boat in finale.open_count()..size {
    listed = finale.fleet[boat]
    found = find(finale, boat)
    threats = found.threats.map(threat => (finale.fleet[threat.rival], threat.last_place))
    expect threats == model.threats_to(regatta, listed)
    for outcome in outcomes {
      beating = threats.count(((rival, last_place)) => outcome.places[rival] <= last_place)
      expect outcome.ranks[listed] == 1 + found.always_ahead + beating
    }
  }
}
