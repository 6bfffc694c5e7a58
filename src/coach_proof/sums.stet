// Algebra that the coach's proof needs. A vector is a function of an index, and a matrix is a
// function of two.
import ../score { square }

// If `down` is `matrix` times `right`, and `across` is `left` times `matrix`, then `left` times
// `down` equals `across` times `right`.
pub proof fn products_regroup<T: Exact>(
  indexes: [T],
  left: fn(T) -> Int,
  matrix: fn(T, T) -> Int,
  right: fn(T) -> Int,
  down: fn(T) -> Int,
  across: fn(T) -> Int,
) {
  require every i in indexes { down(i) == indexes.sum(j => matrix(i, j) * right(j)) }
  require every j in indexes { across(j) == indexes.sum(i => left(i) * matrix(i, j)) }

  claim indexes.sum(i => left(i) * down(i)) == indexes.sum(j => across(j) * right(j))

  prove every i in indexes {
    left(i) * down(i) == indexes.sum(j => left(i) * matrix(i, j) * right(j))
  } by {
    sum_scaled(
      indexes,
      left(i),
      j => matrix(i, j) * right(j),
      j => left(i) * matrix(i, j) * right(j),
    )
  }

  prove every j in indexes {
    across(j) * right(j) == indexes.sum(i => left(i) * matrix(i, j) * right(j))
  } by {
    sum_scaled(
      indexes,
      right(j),
      i => left(i) * matrix(i, j),
      i => left(i) * matrix(i, j) * right(j),
    )
  }

  sum_by_rows_or_columns(
    indexes,
    indexes,
    (i, j) => left(i) * matrix(i, j) * right(j),
    i => left(i) * down(i),
    j => across(j) * right(j),
  )
}

// How a sum of squares changes when `step` times `change` is added to what's squared.
pub proof fn squares_after_step<T: Exact>(
  indexes: [T],
  before: fn(T) -> Int,
  after: fn(T) -> Int,
  change: fn(T) -> Int,
  step: Int,
) {
  require step == 1 or step == -1
  require every i in indexes { after(i) == before(i) + step * change(i) }

  claim indexes.sum(i => square(after(i)))
    == indexes.sum(i => square(before(i)))
      + 2 * step * indexes.sum(i => change(i) * before(i))
      + indexes.sum(i => change(i) * change(i))
}

pub proof fn sum_of_four<T: Exact>(
  indexes: [T],
  total: fn(T) -> Int,
  a: fn(T) -> Int,
  b: fn(T) -> Int,
  c: fn(T) -> Int,
  d: fn(T) -> Int,
) {
  require every i in indexes { total(i) == a(i) + b(i) + c(i) + d(i) }

  claim indexes.sum(total) == indexes.sum(a) + indexes.sum(b) + indexes.sum(c) + indexes.sum(d)
}
