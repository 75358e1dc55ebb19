// The numbers, lists and runs of bytes that a save's body is made of.

import cursor { Cursor }
import leb128
import ./envelope { LoadProblem }

pub type Writer { pub readonly written: List<u8> = [] }

pub fn Writer.new() -> Writer { Writer {} }

// The number mustn't be negative.
pub fn Writer.put(edit self, number: Int) { leb128.put(edit @written, u64(number)) }
pub fn Writer.put_word(edit self, word: u64) { @written.put_le64(word) }
pub fn Writer.put_bytes(edit self, run: [u8]) { cursor.put_length_prefixed(edit @written, run) }

pub fn Writer.put_list(edit self, numbers: [u32]) {
  @put(numbers.size)
  for number in numbers { @put(number) }
}

// One more than the largest u32.
pub const u32_end = 1 << 32

// Each call fails with `damaged` if the bytes don't have what it asks for.
pub type Reader { input: Cursor }

pub fn Reader.new(body: [u8]) -> Reader { Reader { input: cursor.new(body) } }
pub fn Reader.is_at_end(self) -> Bool { @input.is_at_end() }

pub fn Reader.number(edit self) -> Int fails LoadProblem {
  number = @input.varint() catch _ { fail :damaged }
  Int.of(number) else fail :damaged
}

pub fn Reader.word(edit self) -> u64 fails LoadProblem {
  @input.le64() catch _ { fail :damaged }
}

pub fn Reader.bytes(edit self) -> [u8] fails LoadProblem {
  @input.length_prefixed() catch _ { fail :damaged }
}

pub fn Reader.below(edit self, limit: Int) -> u32 fails LoadProblem {
  claim if succeeds { result < limit }

  number = @number()
  if number >= min(limit, u32_end) { fail :damaged }
  u32(number)
}

// The number of some items that are still to come. Each takes at least a byte, so it's safe to set
// aside memory for this many.
pub fn Reader.count(edit self) -> u32 fails LoadProblem { @below(@input.remaining()) }

pub fn Reader.list_below(edit self, limit: Int) -> List<u32> fails LoadProblem {
  claim if succeeds {
    every number in result { number < limit }
  }

  var numbers = List<u32>()
  for _ in 0..@count() { numbers.push(@below(limit)) }
  numbers
}
