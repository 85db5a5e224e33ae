// How handles, stamps and transfer IDs are written for callers, as in `h4-5e1f09c2`,
// `s17-5e1f09c2` and `t2-5e1f09c2`.
//
// The numbers start again when the server does. So each token ends with a tag that's drawn for this
// run, and a caller who kept one across a restart can't hit something new with it.
import codec
import ./bus { Handle }
import ./journal { Stamp }
import ./refusal { Refusal }
import ./transfers { TransferId }

const tag_size = 8

pub data Run { tag: Text }

pub fn new_run() -> Run { Run { tag: codec.hex(Random.bytes(tag_size / 2)) } }

pub fn Run.handle_text(self, handle: Handle) -> Text { "h{handle}-{@tag}" }

pub fn Run.parse_handle(self, word: Str) -> Handle {
  (number, tag) = split_token("h", word) else fail Refusal.bad_arguments
  if tag != @tag { fail Refusal.gone }
  number
}

pub fn Run.stamp_text(self, stamp: Stamp) -> Text { "s{stamp}-{@tag}" }

pub fn Run.parse_stamp(self, word: Str) -> Stamp {
  (number, tag) = split_token("s", word) else fail Refusal.bad_arguments
  if tag != @tag { fail Refusal.bad_stamp }
  number
}

pub fn Run.transfer_text(self, id: TransferId) -> Text { "t{id}-{@tag}" }

pub fn Run.parse_transfer(self, word: Str) -> TransferId {
  (number, tag) = split_token("t", word) else fail Refusal.bad_arguments
  if tag != @tag { fail Refusal.gone }
  number
}

fn split_token(prefix: Str, word: Str) -> (Size, Text)? {
  (digits, rest) = (try word.strip_prefix(prefix)).cut('-')
  tag = try rest
  if tag.size != tag_size { return none }
  (try Size.of(try digits.parse_digits(10)), tag)
}
