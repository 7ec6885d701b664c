// The numbers that an explanation covers.
import ../share/number { Number }

// Both ends are included.
pub data Range { from: Number, to: Number }

pub fn Range.is_in_order(self) -> Bool { @from.rank() <= @to.rank() }

pub fn Range.has(self, number: Number) -> Bool { @from.rank() <= number.rank() <= @to.rank() }

pub fn Range.overlaps(self, other: Range) -> Bool {
  claim if @is_in_order() and other.is_in_order() {
    result == any number: Number { @has(number) and other.has(number) }
  }

  @from.rank() <= other.to.rank() and other.from.rank() <= @to.rank()
}
