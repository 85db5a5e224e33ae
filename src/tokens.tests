const run = Run { tag: "5e1f09c2" }

test "a token reads back as it was written" (handle: Handle, stamp: Stamp, id: TransferId) {
  expect run.parse_handle(run.handle_text(handle)) == handle
  expect run.parse_stamp(run.stamp_text(stamp)) == stamp
  expect run.parse_transfer(run.transfer_text(id)) == id
}

test "each digit of a run's tag is random" {
  tags = List.filled_by(500, _ => new_run().tag)
  expect Set.of(tags).size == 500
  for at in 0..8 { expect Set.of(tags.map(tag => tag[at])).size == 16 }
}

expect run.parse_handle("h1-00000000") fails :gone
expect run.parse_handle("s1-5e1f09c2") fails :bad_arguments
expect run.parse_stamp("s1-00000000") fails :bad_stamp
expect run.parse_stamp(each("", "s1", "1-5e1f09c2", "s-5e1f09c2", "s1-5e1f")) fails :bad_arguments
expect run.parse_transfer("t1-00000000") fails :gone
expect run.parse_transfer("h1-5e1f09c2") fails :bad_arguments
