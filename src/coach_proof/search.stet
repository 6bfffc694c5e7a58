// Finds a certificate, in floating point. A slip here can fail the proof, but can't make it wrong.
import ../score { Measure }
import ../wheel { Hub, all_spokes, spoke_count }
import ./certificate { Certificate, Matrix, coupling_matrix, scale }
import ./slopes { effect_of }

type Floats = List<List<F64>>

pub fn certificate_for(hub: Hub) -> Certificate {
  nipples_by_slope = inverse(coupling_matrix(hub))
  var found = Certificate { mixes: [zeros; 4], root: zeros }
  for measure in Measure.all {
    for at in all_spokes {
      for slope in all_spokes {
        found.mixes[Int(measure)][at][slope] = whole(
          F64(scale) * all_spokes.sum(spoke => {
            F64(effect_of(hub, measure, at, spoke)) * nipples_by_slope[spoke][slope]
          })
        )
      }
    }
  }

  // Rounding the root changes its square a little, so the tensions' mixes are moved to match.
  tensions = found.mixes[Int(Measure.tension)]
  found.root = root_of_symmetric_part(tensions)
  for a in all_spokes {
    for b in all_spokes {
      symmetric = all_spokes.sum(spoke => found.root[a][spoke] * found.root[b][spoke])
      found.mixes[Int(Measure.tension)][a][b] = symmetric + (tensions[a][b] - tensions[b][a]) / 2
    }
  }

  found
}

const zeros: Matrix = [[0; spoke_count]; spoke_count]

fn whole(number: F64) -> Int {
  number.round().to_int() else panic("the couplings have an inverse, and the mixes have a root")
}

// Gauss-Jordan elimination.
fn inverse(matrix: Matrix) -> Floats {
  var rows = all_spokes.map(i => {
    all_spokes.map(j => F64(matrix[i][j])) + all_spokes.map(j => if i == j { 1.0 } else { 0.0 })
  })

  for pivot in all_spokes {
    unit = rows[pivot].map(value => value / rows[pivot][pivot])
    for edit row in rows {
      factor = row[pivot]
      for j, value in unit { row[j] -= factor * value }
    }

    rows[pivot] = unit
  }

  rows.map(row => copy row[spoke_count..])
}

// Cholesky's method.
fn root_of_symmetric_part(matrix: Matrix) -> Matrix {
  var root = zeros
  for i in 0..spoke_count {
    for j in 0..=i {
      known = all_spokes.sum(k => root[i][k] * root[j][k])
      rest = F64((matrix[i][j] + matrix[j][i]) / 2 - known)
      root[i][j] = whole(if i == j { rest.sqrt() } else { rest / F64(root[j][j]) })
    }
  }

  root
}
