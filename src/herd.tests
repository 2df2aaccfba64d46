import ./doubt { Doubt }
import ./losses { Losses }
import ./treatments { Treatment }

const treatment = Treatment { drug: "drug", last_dose: Moment.epoch(), withdrawal: 96h }
const dose = Report { treatments: [treatment], doubt: Doubt { refused: 1 } }
const shorter_dose = Report { ..dose, treatments: [Treatment { ..treatment, withdrawal: 1h }] }

// Returns whether the store's rules allow this edit of a herd in which cow 12 has had `dose`, and
// is in doubt.
fn is_allowed(make_edit: fn(edit Herd)) -> Bool {
  var before = Herd()
  expect before.register("12") and before.add_report("12", dose)

  var after = copy before, tx = saved_state.fake_tx("", Moment.epoch())
  make_edit(edit after)
  saved_state.run_rules(before, after, edit tx)
  tx.broken_rule is none
}

test "cows and treatments can be added" {
  expect is_allowed(herd => { _ = herd.register(each("12", "13")) })
  expect is_allowed(herd => { _ = herd.add_report("12", shorter_dose) })
}

test "a cow's record can't be erased, and nor can her treatment be removed or shortened" {
  expect not is_allowed(herd => herd.cows.remove("12"))
  expect not is_allowed(herd => herd.cows.put("12", TagRecord()))
  expect not is_allowed(herd => {
    herd.cows.put("12", TagRecord())
    _ = herd.add_report("12", shorter_dose)
  })
}

test "a cow can be removed, and her tag registered again" {
  expect is_allowed(herd => { expect herd.remove("12") })
  expect is_allowed(herd => { expect herd.remove("12") and herd.register("12") })
}

test "a doubt can be ended, but not erased" {
  correction = Report { ..dose, doubt: dose.doubt.after_treatment() }
  expect is_allowed(herd => { _ = herd.add_report("12", correction) })
  expect not is_allowed(herd => {
    herd.cows.put("12", TagRecord())
    _ = herd.add_report("12", Report { treatments: [treatment] })
  })
}

test "a tag's earlier cows can't be forgotten" {
  var before = Herd()
  expect before.register("12") and before.remove("12") and before.register("12")

  var after = copy before, tx = saved_state.fake_tx("", Moment.epoch())
  after.cows.put("12", TagRecord())
  saved_state.run_rules(before, after, edit tx)
  expect tx.broken_rule is not none
}

test "a loss can be added, but not forgotten" {
  var before = Herd(), losses = Losses()
  losses.add(1, Moment.epoch())
  before.tank.record([], losses)

  var after = copy before, tx = saved_state.fake_tx("", Moment.epoch())
  is_forgotten = each(true, false)
  losses.add(2, Moment.epoch())
  if is_forgotten { after.tank = Tank() } else { after.tank.record([], losses) }
  saved_state.run_rules(before, after, edit tx)
  expect (tx.broken_rule is none) == not is_forgotten
}
