// The six numbers of a twist or a wrench at the origin come in two shapes, since speed needs both.
//
// - A Screw is six Fractions, and is the shape for elimination. It has just one form, which `==` on
//   Freedoms relies on, and one long number in it doesn't lengthen the other five. freedom.stet
//   uses only this.
// - An Unreduced is six numerators over one denominator, and is the shape for the thousands of sums
//   and products that a body's question takes with a long load. body.stet and search.stet use only
//   this.
//
// The two meet in support.stet, which hands a joint's loads to a body, and in basis.stet, which
// does the search's elimination. The linear algebra's lemmas know neither, and use the Motor that
// each stands for.
import ./motor { Motor }

internal trait SixNumbers {
  spec value(self) -> Motor
}

internal spec fn values_of<T: SixNumbers>(items: [T]) -> [Motor] {
  opaque

  claim result.size == items.size
  claim every i in 0..items.size { result[i] == items[i].value() }

  items.map(item => item.value())
}
