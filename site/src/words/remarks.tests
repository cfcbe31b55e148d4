import ../rules/diary { encore, noon, rise, set, short_days }
import ../rules/observe { outcome_of }
import ../rules/throw { first_throw }

fn remark(commission: Commission, events: [Event]) -> Text {
  shortfall(commission, events, first_throw)
}

test "a remark gives the figure that fell short" {
  day = [rise(10.0)] + noon(15.0, 22.99) + [set(30.0)]
  expect remark(:lingering_noon, day)
    == "The best noon filled 39% of its day. The order was for 40%."
  expect remark(:three_noons, day) == "The best day had 1 noon."
  expect remark(:shy_sun, day) == "The sun stood overhead in Year 1, week 15."
  expect remark(:western_dawn, day) == "The sun rose in the east in Year 1, week 10."
  expect remark(:endless_day, day) == "The sun set in Year 1, week 30."
  expect remark(:endless_day, [rise(60.0)]) == "The last sunrise came too late, in Year 2, week 8."
  expect remark(:two_dawns, short_days([5.0, 9.0, 120.0]))
    == "The three years had 2, 0 and 1 sunrises."
  expect remark(:double_sunrise, day) == "The sun never turned back."
  expect remark(:double_sunrise, [rise(1.0), set(9.0, :east), rise(31.0)])
    == "The sun rose twice, but 30.0 weeks apart. The limit is 26.0 weeks."
}

test "a slow double is given as the quickest, and not the first" {
  dawns: List<Event> = [rise(1.0), set(9.0, :east), rise(41.0), set(50.0, :east), rise(71.0)]
  expect remark(each(:double_sunrise, :encore), dawns)
    == "The sun rose twice, but 30.0 weeks apart. The limit is 26.0 weeks."
  expect remark(:encore, encore(1.0, 40.0) + encore(60.0, 28.0) + encore(110.0, 33.0))
    == "There was a double sunrise, but that day's two sunsets were 28.0 weeks apart. The limit is 26.0 weeks."
}

test "every miss has a remark" (throw: Throw, commission: Commission) {
  :seen(_, record) = outcome_of(throw) else return
  expect commission.is_met(record.events)
    or shortfall(commission, record.events, throw).ends_with(".")
}
