// Which of a goal's traits a tulip has. They're kept as bits, since a search compares every two
// tulips.

pub type Wanted = List<Text> where it.size <= 64

// Bit n is set if the tulip lacks the nth trait that's wanted.
pub type Gaps { bits: u64 }

pub spec fn Gaps.has(self, at: Int) -> Bool { 0 <= at < 64 and ((@bits >> at) & 1) == 1 }

pub spec fn Gaps.are_of(self, wanted: [Text], traits: [Text]) -> Bool {
  every at in 0..64 {
    @has(at) == (at < wanted.size and not traits.has(wanted[at]))
  }
}

pub fn Gaps.new(wanted: Wanted, traits: [Text]) -> Gaps {
  claim result.are_of(wanted, traits)
  claim result.count() == wanted.count(trait => not traits.has(trait))

  var bits: u64 = 0
  for at, trait in wanted {
    proof one_more_bit(bits, at)
    if not traits.has(trait) { bits |= 1 << at }
  }

  Gaps { bits }
}

// Says whether every wanted trait is in at least one of the two tulips.
pub fn Gaps.are_filled_by(self, other: Gaps) -> Bool {
  claim result == every at in 0..64 { not (@has(at) and other.has(at)) }

  (@bits & other.bits) == 0
}

pub fn Gaps.count(self) -> Size { @bits.count_ones() }

proof fn one_more_bit(bits: u64, at: Int) {
  require 0 <= at < 64, (bits >> at) == 0
  claim (bits | (u64(1) << at)).count_ones() == bits.count_ones() + 1
}
