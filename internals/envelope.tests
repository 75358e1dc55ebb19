test "a body comes back" (body: List<u8>) { expect unwrap(wrap(body)) == body }

test "a cut is damage once the signature is whole" {
  saved = wrap("torch")
  for size in 0..signature.size { expect unwrap(saved[..size]) fails :not_a_save }
  for size in signature.size..saved.size { expect unwrap(saved[..size]) fails :damaged }
}

test "a later format is reported whatever follows its number" (rest: List<u8>) {
  expect unwrap(concat(["UNDOHEAP", [each(u8(2), 255)], rest])) fails :later_format
}

test "there was never a format 0" {
  var saved = concat(["UNDOHEAP", [u8(0); 9]])
  saved.put_le32(crc32(0, saved))
  expect unwrap(saved) fails :damaged
}
