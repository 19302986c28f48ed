import ./samples { Arrow }

test "vectors add, subtract and scale part by part" {
  expect Vector(1, 2, 3).add(Vector(10, 20, 30)) == Vector(11, 22, 33)
  expect Vector(1, 2, 3).sub(Vector(10, 20, 30)) == Vector(-9, -18, -27)
  expect "{Vector(1, 2, 3).scale(Fraction(-1, 2))}" == "(-1/2, -1, -3/2)"
  expect Vector(1, 2, 3).dot(Vector(10, 100, 1000)) == Fraction(3210)
}

test "only the zero vector is zero" {
  expect Vector.zero().is_zero()
  expect not each(Vector(1, 0, 0), Vector(0, 1, 0), Vector(0, 0, -1)).is_zero()
}

test "the axes are right-handed" {
  expect Vector(1, 0, 0).cross(Vector(0, 1, 0)) == Vector(0, 0, 1)
  expect Vector(0, 1, 0).cross(Vector(0, 0, 1)) == Vector(1, 0, 0)
  expect Vector(0, 0, 1).cross(Vector(1, 0, 0)) == Vector(0, 1, 0)
}

test "a cross product is square to both vectors, and as long as their area" (a: Arrow, b: Arrow) {
  (u, v) = (a.vector(), b.vector())
  normal = u.cross(v)
  expect normal.dot(u).is_zero() and normal.dot(v).is_zero()
  expect normal.dot(normal) == u.dot(u).mul(v.dot(v)).sub(u.dot(v).mul(u.dot(v)))
}
