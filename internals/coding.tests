test "what's written reads back" (size: Size, word: u64, run: List<u8>, numbers: List<u32>) {
  var out = Writer.new()
  out.put(size)
  out.put_word(word)
  out.put_bytes(run)
  out.put_list(numbers)

  var input = Reader.new(out.written)
  expect input.number() == size
  expect input.word() == word
  expect input.bytes() == run
  expect input.list_below(u32_end) == numbers
  expect input.is_at_end()
}

test "a count can't be more than the bytes that follow it" {
  body: [u8] = [2, 2, 0]
  var input = Reader.new(body)
  expect input.count() == 2
  expect input.count() fails :damaged
}
