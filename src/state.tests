// These tests break each rule in `State.rules` on purpose. The routes never do, so nothing else
// would notice if a rule were weakened or removed.
import ./lab { Goggles }

test "only the safety officer changes the records" {
  var after = State {}, tx = saved_state.fake_tx("ann", Moment.epoch())
  after.lab.goggles.put("g1", Goggles { rating: [], in_service: true })
  saved_state.run_rules(State {}, after, edit tx)
  expect tx.broken_rule is not none
}
