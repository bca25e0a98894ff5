// Pinning, moving and removing samples, and what becomes of them when their deposit changes.
part of trench

// Adds a sample, or describes one afresh.
pub fn Trench.put_sample(edit self, id: Number, sample: Sample) {
  require if sample.deposit is some(number) { @deposits.has(number) }
  claim @samples.get(id) == sample
  claim every other: Number {
    other == id or @samples.get(other) == old @samples.get(other)
  }

  claim identical(self, Trench { ..old self, samples: @samples })

  @samples[id] = sample
}

// Puts a sample's pin at a place, and gives the sample to whatever is painted there.
pub fn Trench.drop_pin(edit self, id: Number, place: Cell) {
  claim if old @samples.get(id) is some(was) {
    @samples.get(id) == Sample { ..was, place, deposit: @wall.under(place) }
  } else {
    not @samples.has(id)
  }

  claim every other: Number {
    other == id or @samples.get(other) == old @samples.get(other)
  }

  claim identical(self, Trench { ..old self, samples: @samples })

  sample = @samples.get(id) else return
  @samples[id] = Sample { ..sample, place, deposit: @wall.under(place) }
}

pub fn Trench.remove_sample(edit self, id: Number) {
  claim not @samples.has(id)
  claim every other: Number {
    other == id or @samples.get(other) == old @samples.get(other)
  }

  claim identical(self, Trench { ..old self, samples: @samples })

  @samples.retain((other, _) => other != id)
}

// Gives all of one deposit's samples to another, or leaves them in none.
fn hand_over(edit samples: Map<Number, Sample>, from: Number, to: Number?) {
  claim are_handed_over(old samples, samples, from, to)

  for _, edit sample in samples {
    if sample.deposit == from { sample.deposit = to }
  }
}

spec fn are_handed_over(
  was: Map<Number, Sample>,
  now: Map<Number, Sample>,
  from: Number,
  to: Number?,
) -> Bool {
  (every id: Number { now.has(id) == was.has(id) }) and every id, it in was {
    now.get(id) == if it.deposit == from { Sample { ..it, deposit: to } } else { it }
  }
}
