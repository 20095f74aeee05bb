// A running sum of floats that keeps what each addition rounds off, so a small term isn't lost
// beside large ones that cancel. A math.ExactSum is too big to keep for every junction.

pub type Sum { rounded: F64, lost: F64 }

pub fn Sum.new(first: F64) -> Sum { Sum { rounded: first, lost: 0.0 } }

// This is Knuth's two-sum, which finds an addition's rounding error exactly.
pub fn Sum.plus(self, term: F64) -> Sum {
  rounded = @rounded + term
  added = rounded - @rounded
  error = (@rounded - (rounded - added)) + (term - added)
  Sum { rounded, lost: @lost + error }
}

pub fn Sum.value(self) -> F64 { @rounded + @lost }
