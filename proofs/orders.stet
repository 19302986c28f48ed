// Why the answers about a body don't depend on how it's described.
import ../body { Body, ShareRange }
import ../freedom { Freedom }
import ../motor { Motor, Motors, no_motor, products_commute, total }
import ../rational { Rational, one, ratio, zero }
import ./algebra { raw_one, same_scalar, scalar }
import ./linear
import ./signs

pub proof fn joints_act_both_ways(body: Body, freedom: Freedom, load: Motor) {
  require every motion: Motor { body.permits(motion) == freedom.permits(motion) }
  claim body.withstands(load) == every motion: Motor {
    if freedom.permits(motion) { load.product(motion) == zero() }
  }

  signs.of_zero()
  prove every motion: Motor {
    if body.withstands(load) and freedom.permits(motion) { load.product(motion) == zero() }
  } by {
    freedom.permits_multiples(motion, ratio(-1, 1))
    linear.product_of_reverse(motion, load)
    products_commute()
  }
}

// Where an item is once those at `i` and `j` have been swapped.
pub spec fn moved(at: Int, i: Int, j: Int) -> Int {
  if at == i { j } else if at == j { i } else { at }
}

pub spec fn is_swap(body: Body, other: Body, i: Int, j: Int) -> Bool {
  other.supports.size == body.supports.size
    and 0 <= i < body.supports.size
    and 0 <= j < body.supports.size
    and every at in 0..body.supports.size {
      identical(other.supports[at], body.supports[moved(at, i, j)])
    }
}

pub proof fn swap_keeps_others(body: Body, other: Body, i: Int, j: Int, index: Int) {
  require is_swap(body, other, i, j)
  claim every motion: Motor {
    body.others_permit(index, motion) == other.others_permit(moved(index, i, j), motion)
  } by {
    prove every at in 0..body.supports.size {
      identical(body.supports[at], other.supports[moved(at, i, j)])
    }
  }
}

spec fn swapped(loads: [Motor], i: Int, j: Int) -> Motors {
  opaque

  require 0 <= i < loads.size, 0 <= j < loads.size
  claim result.items.size == loads.size
  claim every at in 0..loads.size { result.items[at] == loads[moved(at, i, j)] }

  Motors { items: loads.with_item_at(i, loads[j]).with_item_at(j, loads[i]) }
}

proof fn swap_keeps_balance(
  body: Body,
  other: Body,
  i: Int,
  j: Int,
  load: Motor,
  reactions: [Motor],
) {
  require is_swap(body, other, i, j), body.balances(load, reactions)
  claim other.balances(load, swapped(reactions, i, j).items)

  after = swapped(reactions, i, j).items
  if i == j { return }

  // Both lists are what's left without the two, with those added back.
  (a, b) = (reactions[i], reactions[j])
  rest = reactions.with_item_at(i, no_motor()).with_item_at(j, no_motor())
  linear.nothing_is_added(a)
  linear.nothing_is_added(b)
  linear.total_after_adding(rest, i, a, rest.with_item_at(i, a))
  linear.total_after_adding(rest.with_item_at(i, a), j, b, reactions)
  linear.total_after_adding(rest, i, b, rest.with_item_at(i, b))
  linear.total_after_adding(rest.with_item_at(i, b), j, a, after)
  linear.sums_regroup(total(rest), a, b)
}

pub proof fn swap_keeps_only(body: Body, other: Body, i: Int, j: Int, load: Motor) {
  require is_swap(body, other, i, j)
  claim every first: Motors {
    every second: Motors {
      if body.balances(load, first.items) and other.balances(load, second.items) {
        body.has_only(load, first.items) == other.has_only(load, second.items)
      }
    }
  } by {
    only_one_is_left(body, other, i, j, load, first.items, second.items)
    only_one_is_left(other, body, i, j, load, second.items, first.items)
  }
}

proof fn only_one_is_left(
  body: Body,
  other: Body,
  i: Int,
  j: Int,
  load: Motor,
  first: [Motor],
  second: [Motor],
) {
  require is_swap(other, body, i, j), other.balances(load, second)
  claim if body.has_only(load, first) { other.has_only(load, second) }

  if not body.has_only(load, first) { return }
  swap_keeps_balance(other, body, i, j, load, second)
  prove every third: Motors {
    if other.balances(load, third.items) { third.items == second }
  } by {
    swap_keeps_balance(other, body, i, j, load, third.items)
  }
}

pub proof fn something_is_greater(number: Rational) {
  spec greater = number.plus(one())

  claim number.is_at_most(number) and number.is_at_most(greater) and not greater.is_at_most(number)
  claim if number.sign() >= 0 { greater.sign() >= 0 }

  signs.of_difference(greater, number)
}

pub proof fn ranges_are_equal(a: ShareRange, b: ShareRange) {
  require a.has(a.least.value()),
    b.has(b.least.value()),
    every share: Rational { a.has(share) == b.has(share) }
  claim a == b

  signs.of_difference(a.least.value(), b.least.value())
  a.least.equals_by_value(b.least)
  greatest_is_shared(a, b)
  greatest_is_shared(b, a)
  if a.greatest is some(x) and b.greatest is some(y) {
    signs.of_difference(x.value(), y.value())
    x.equals_by_value(y)
  }
}

proof fn greatest_is_shared(a: ShareRange, b: ShareRange) {
  require a.has(a.least.value()),
    a.least.value() == b.least.value(),
    every share: Rational { a.has(share) == b.has(share) }
  claim if a.greatest is some(x) { b.greatest is some(y) and x.value().is_at_most(y.value()) }

  if a.greatest is some(most) {
    greater = most.value().plus(one())
    something_is_greater(most.value())
    signs.order_is_transitive(a.least.value(), most.value(), greater)
  }
}
