import ./samples { next_monday, this_monday }

test "a week ends at midnight in Nigeria, which is 23:00 on Sunday in UTC" {
  midnight = next_monday.start_of_day() - 1h
  expect not has_ended(this_monday, midnight - 1s) and has_ended(this_monday, midnight)
  expect coming_mondays(midnight - 1s)[..2] == [this_monday, next_monday]
  expect coming_mondays(midnight)[0] == next_monday
}
