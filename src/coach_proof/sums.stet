// Algebra that the coach's proof needs. A vector is a function of an index, and a matrix is a
// function of two.
import ../score { square }

// If `down` is `matrix` times `right`, and `across` is `left` times `matrix`, then `left` times
// `down` equals `across` times `right`.
pub proof fn products_regroup<T: Exact>(
  indexes: [T],
  left: fn(T) -> Int,
  matrix: fn(T, T) -> Int,
  right: fn(T) -> Int,
  down: fn(T) -> Int,
  across: fn(T) -> Int,
) {
  require every i in indexes { down(i) == indexes.sum(j => matrix(i, j) * right(j)) }
  require every j in indexes { across(j) == indexes.sum(i => left(i) * matrix(i, j)) }

  claim indexes.sum(i => left(i) * down(i)) == indexes.sum(j => across(j) * right(j))

  prove every i in indexes {
    left(i) * down(i) == indexes.sum(j => left(i) * matrix(i, j) * right(j))
  } by {
    sum_scaled(
      indexes,
      left(i),
      j => matrix(i, j) * right(j),
      j => left(i) * matrix(i, j) * right(j),
    )
  }

  prove every j in indexes {
    across(j) * right(j) == indexes.sum(i => left(i) * matrix(i, j) * right(j))
  } by {
    sum_scaled(
      indexes,
      right(j),
      i => left(i) * matrix(i, j),
      i => left(i) * matrix(i, j) * right(j),
    )
  }

  sum_by_rows_or_columns(
    indexes,
    indexes,
    (i, j) => left(i) * matrix(i, j) * right(j),
    i => left(i) * down(i),
    j => across(j) * right(j),
  )
}

// How a sum of squares changes when `step` times `change` is added to what's squared.
pub proof fn squares_after_step<T: Exact>(
  indexes: [T],
  before: fn(T) -> Int,
  after: fn(T) -> Int,
  change: fn(T) -> Int,
  step: Int,
) {
  require step == 1 or step == -1
  require every i in indexes { after(i) == before(i) + step * change(i) }

  claim indexes.sum(i => square(after(i)))
    == indexes.sum(i => square(before(i)))
      + 2 * step * indexes.sum(i => change(i) * before(i))
      + indexes.sum(i => change(i) * change(i))
}

pub proof fn sum_of_four<T: Exact>(
  indexes: [T],
  total: fn(T) -> Int,
  a: fn(T) -> Int,
  b: fn(T) -> Int,
  c: fn(T) -> Int,
  d: fn(T) -> Int,
) {
  require every i in indexes { total(i) == a(i) + b(i) + c(i) + d(i) }

  claim indexes.sum(total) == indexes.sum(a) + indexes.sum(b) + indexes.sum(c) + indexes.sum(d)
}

pub proof fn sum_of_two<T: Exact>(
  indexes: [T],
  total: fn(T) -> Int,
  a: fn(T) -> Int,
  b: fn(T) -> Int,
) {
  require every i in indexes { total(i) == a(i) + b(i) }

  claim indexes.sum(total) == indexes.sum(a) + indexes.sum(b)
}

pub proof fn squares_are_not_negative<T: Exact>(indexes: [T], value: fn(T) -> Int) {
  claim indexes.sum(i => value(i) * value(i)) >= 0

  sum_le(indexes, _ => 0, i => value(i) * value(i))
}

// A weighted sum is largest when each value is at its limit, with the sign of its weight.
pub proof fn weighted_sum_is_limited<T: Exact>(
  indexes: [T],
  weight: fn(T) -> Int,
  value: fn(T) -> Int,
  limit: fn(T) -> Int,
) {
  require every i in indexes { value(i).abs() <= limit(i) }

  claim indexes.sum(i => weight(i) * value(i)).abs() <= indexes.sum(i => weight(i).abs() * limit(i))

  prove every i in indexes { (weight(i) * value(i)).abs() <= weight(i).abs() * limit(i) }
}

// Multiplies a vector by a matrix that's on its right.
spec fn across<T: Exact>(
  indexes: [T],
  vector: fn(T) -> Int,
  matrix: fn(T, T) -> Int,
  column: T,
) -> Int {
  opaque

  indexes.sum(row => vector(row) * matrix(row, column))
}

// Multiplies a vector by `root` times the transpose of `root`.
spec fn twice_by_root<T: Exact>(
  indexes: [T],
  vector: fn(T) -> Int,
  root: fn(T, T) -> Int,
  row: T,
) -> Int {
  opaque

  indexes.sum(k => root(row, k) * across(indexes, vector, root, k))
}

// If a matrix plus its transpose is twice `root` times the transpose of `root`, it never sends a
// vector to an `image` that points away from that vector.
pub proof fn image_never_points_away<T: Exact>(
  indexes: [T],
  matrix: fn(T, T) -> Int,
  root: fn(T, T) -> Int,
  vector: fn(T) -> Int,
  image: fn(T) -> Int,
) {
  require every a in indexes {
    every b in indexes {
      matrix(a, b) + matrix(b, a) == 2 * indexes.sum(k => root(a, k) * root(b, k))
    }
  }

  require every a in indexes { image(a) == indexes.sum(b => matrix(a, b) * vector(b)) }

  claim indexes.sum(a => vector(a) * image(a)) >= 0

  prove every b in indexes {
    image(b) + across(indexes, vector, matrix, b) == 2 * twice_by_root(indexes, vector, root, b)
  } by {
    prove image(b) + indexes.sum(a => vector(a) * matrix(a, b))
      == 2 * indexes.sum(a => vector(a) * indexes.sum(k => root(a, k) * root(b, k)))
    products_regroup(
      indexes,
      vector,
      root,
      k => root(b, k),
      a => indexes.sum(k => root(a, k) * root(b, k)),
      k => across(indexes, vector, root, k),
    )
  }

  sum_of_two(
    indexes,
    b => 2 * vector(b) * twice_by_root(indexes, vector, root, b),
    b => vector(b) * image(b),
    b => across(indexes, vector, matrix, b) * vector(b),
  )
  sum_scaled(
    indexes,
    2,
    b => vector(b) * twice_by_root(indexes, vector, root, b),
    b => 2 * vector(b) * twice_by_root(indexes, vector, root, b),
  )
  products_regroup(indexes, vector, matrix, vector, image, b => across(indexes, vector, matrix, b))
  products_regroup(
    indexes,
    vector,
    root,
    k => across(indexes, vector, root, k),
    b => twice_by_root(indexes, vector, root, b),
    k => across(indexes, vector, root, k),
  )
  squares_are_not_negative(indexes, k => across(indexes, vector, root, k))
}

// If no term is above zero and their sum isn't below it, they're all zero.
pub proof fn no_term_is_negative<T: Exact>(indexes: [T], term: fn(T) -> Int) {
  require every i in indexes { term(i) <= 0 }
  require indexes.sum(term) >= 0

  claim every i in indexes { term(i) == 0 }
}
