test "only a file that's over a 64th of the text is cut" {
  plan = Plan.new(:file, [10, 0, 619, 11])
  expect [0, 1, 2, 3].map(source => plan.cut_number(source)) == [none, none, 0, 1]
  expect [0, 1, 2, 3].map(source => plan.can_cut(source)) == [false, false, true, true]
}

test "there's a number for each large file" {
  files = each(63, 64, 65)
  plan = Plan.new(:file, List.filled(files, Size(100)))
  expect plan.cut_number(files - 1) == if files == 63 { 62 } else { none }
}

test "one file needs no census" {
  plan = Plan.new(:file, [each(0, 100)])
  expect not plan.needs_census() and plan.can_cut(0)
}

test "a file that's being divided is never cut" {
  plan = Plan.new(:stretch([]), List.filled(each(1, 2), Size(100)))
  expect plan.needs_census() and not plan.can_cut(0)
}
