const run = Run { tag: "5e1f09c2" }

test "a stamp reads back as it was written" (stamp: Stamp) {
  expect run.parse_stamp(run.stamp_text(stamp)) == stamp
}

expect run.parse_stamp("s1-00000000") fails :bad_stamp
expect run.parse_stamp(each("", "s1", "1-5e1f09c2", "s-5e1f09c2", "s1-5e1f")) fails :bad_arguments
