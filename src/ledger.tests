import ./examples { loss, payment, policies }
import ./replay { replay }
import ./settlement { Loss }

fn judge(losses: [Loss], saved: [Payment], entered: [Payment], stack: [Policy] = policies) {
  Ledger(saved, entered).check(stack, replay(stack, losses))
}

test "a paid can go from 0 to its share, and not a cent further either way" {
  (losses, saved) = ([loss("a", 30)], [payment("p1", "a", 5)])
  judge(losses, saved, [payment("p2", "a", each(15, -5))])
  expect judge(losses, saved, [payment("p2", "a", 15.01)]) fails :over_share("a", "alpha")
  expect judge(losses, saved, [payment("p2", "a", -5.01)]) fails :over_refunded("a", "alpha")
}

test "only what a session's payments come to is judged, whatever their order" {
  (refund, pay) = (payment("r", "a", -90), payment("p", "a", 100))
  judge([loss("a", 20)], [], each([refund, pay], [pay, refund]))
}

test "a paid that's too high can stay or come down, but not go up" {
  (losses, saved) = ([loss("a", 0)], [payment("p1", "a", 50)])
  judge(losses, saved, [payment("p2", "a", 5), payment("r", "a", each(-5, -6))])
  expect judge(losses, saved, [payment("p2", "a", 0.01)]) fails :over_share("a", "alpha")
}

test "an overpayment on one claim uses up the year's limit until it's refunded" {
  (losses, saved) = ([loss("a", 0), loss("b", 60)], [payment("p1", "a", 50)])
  judge(losses, saved, [payment("p2", "b", 30)])
  expect judge(losses, saved, [payment("p2", "b", 30.01)]) fails :over_limit("b", "alpha")
  judge(losses, saved, [payment("p2", "b", 50), payment("r", "a", -20)])
}

test "an incident that's paid past its limit stops only that insurer's payments in that incident" {
  losses = [loss("a", 70, :named("storm")), loss("b", 0, :named("storm")), loss("storm", 20)]
  saved = [payment("p1", "a", 10), payment("p2", "b", 50)]
  expect judge(losses, saved, [payment("p3", "a", 1)]) fails :over_limit("a", "alpha")
  judge(losses, saved, [payment("p3", "a", 1), payment("r", "b", -11)])
  judge(losses, saved, [payment("p3", "a", 10, layer: 1), payment("p4", "storm", 10)])
}

test "the first rule that's broken anywhere is named, even on a later claim" {
  losses = [loss("a", 60), loss("b", 0), loss("c", 0)]
  (saved, past_limit) = ([payment("p1", "c", 50)], payment("p2", "a", 50))
  (past_share, below_zero) = (payment("p3", "b", 1), payment("r", "c", -1, layer: 1))
  expect judge(losses, saved, [past_limit]) fails :over_limit("a", "alpha")
  expect judge(losses, saved, [past_limit, past_share]) fails :over_share("b", "alpha")
  expect judge(losses, saved, [past_limit, past_share, below_zero]) fails :over_refunded(
    "c",
    "beta",
  )
}

test "a year limit can come down to the total paid, and further only with a refund" {
  (losses, saved) = ([loss("a", 30), loss("b", 30)], [payment("p", "a", 20), payment("q", "b", 5)])
  judge(losses, saved, [], [Policy { ..policies[0], year_limit: 25 }])

  lower = [Policy { ..policies[0], year_limit: 24.99 }]
  expect judge(losses, saved, [], lower) fails :limit_below_paid("alpha", _)
  judge(losses, saved, [payment("r", "a", -0.01)], lower)
  expect judge(losses, saved, [payment("r", "b", -6)], lower) fails :over_refunded("b", "alpha")
}

test "an incident limit can come down below what's been paid" {
  judge([loss("a", 30)], [payment("p", "a", 20)], [], [Policy { ..policies[0], incident_limit: 0 }])
}
