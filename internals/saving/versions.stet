// Saving and loading a set of versions.

part of versions

// A saved set begins with its form's position here.
type Form = empty | run | scattered

pub fn VersionSet.save(self, edit out: Writer) {
  match self {
    :empty => out.put(Int(Form.empty))
    :run(span) => for number in [Int(Form.run), span.start, span.end] { out.put(number) }
    :scattered(set) => {
      out.put(Int(Form.scattered))
      for stretch in set.stretches {
        out.put(stretch.end)
        out.put_word(stretch.bits)
      }
    }
  }
}

pub fn VersionSet.load(edit input: Reader) -> VersionSet fails LoadProblem {
  match Form.all[input.below(Form.all.size)] {
    :empty => :empty
    :run => VersionSet.of(Span { start: input.below(u32_end), end: input.below(u32_end) })
    :scattered => load_stretches(edit input)
  }
}

fn load_stretches(edit input: Reader) -> VersionSet fails LoadProblem {
  var stretches = List<Stretch>(), word: u32 = 0
  while word < word_count {
    next = Stretch { end: input.below(word_count + 1), bits: input.word() }

    // The very last bit stands for `open_end`, which isn't a version.
    if next.end <= word or (next.end == word_count and (next.bits >> 63) == 1) { fail :damaged }
    add_stretch(edit stretches, next)
    word = next.end
  }

  stretches.shrink_to_fit()
  VersionSet.of_stretches(stretches)
}

// Finds the first of the objects that have a set, so that a shared set is only saved once.
//
// Hashing a set reads all of it, but comparing it with one that shares its stretches reads none. So
// `latest` has the last set that was seen with each sketch, and usually saves the hashing.
pub type FirstHolders { by_set: Map<VersionSet, u32>, latest: Map<u64, (VersionSet, u32)> }

pub fn FirstHolders.new() -> FirstHolders { FirstHolders { by_set: Map(), latest: Map() } }

// Returns the holder itself if it's the first, or if the set is too small to be shared.
pub fn FirstHolders.find_or_add(edit self, versions: VersionSet, holder: u32) -> u32 {
  :scattered(set) = versions else return holder
  sketch = sketch_of(set.stretches)
  first = if @latest.get(sketch) is some((seen, its_first)) and seen == versions {
    its_first
  } else {
    @by_set.get_or_insert(versions, holder)
  }

  @latest[sketch] = (versions, first)
  first
}

const sample_count = 16

// A hash of a few evenly spaced stretches.
fn sketch_of(stretches: [Stretch]) -> u64 {
  var sketch = u64(stretches.size)
  for sample in 0..sample_count {
    stretch = stretches[sample * stretches.size / sample_count]
    sketch = ((sketch.rotate_left(29) ^ stretch.bits) +% u64(stretch.end)) *% 0x9e37_79b9_7f4a_7c15
  }

  sketch
}
