// Picks one row for each column, as far from dependent as they can be, and inverts those rows in 32
// digits.
//
// It starts from stand-ins, which are the rows of a tiny multiple of the identity. Then it
// exchanges one row at a time, for as long as that makes the picked rows' determinant larger. So a
// pivot that has canceled is never used. A stand-in is kept in its place, and the inverse still
// shows which columns need a larger scale.

import ./grid { unsigned_dot }
import ./wide { Wide, largest_size, subtract_multiple }

// This is about 1e-27, which is safely above the rounding.
const stand_in_size: F64 = 1.0.ldexp(-90)

// An exchange has to multiply the determinant by more than this. It's near 1, so that the order of
// the rows hardly changes how good the pick is.
const least_gain = 1.05

// Few bases take over three exchanges for each column. Rounding mustn't keep them going, and a pick
// that's cut short is just a poorer one.
const most_exchanges = 100

type Row = given(Size) | stand_in(Size)

fn Row.index(self) -> Size? {
  if self is :given(i) { i } else { none }
}

type Exchanges {
  // Each given row counts as if it were multiplied by this, which makes its sizes add up to 1. Then
  // a row that cancels less is picked, precise or not.
  evening: List<F64>,
  picked: List<Row>,
  others: List<Row>,
  // The row `others[i]` is the sum of each row `picked[k]`, times `shares[k][i]`.
  shares: List<List<Wide>>,
  pivots: List<F64>,
}

internal data Basis {
  // Each is none if a stand-in was kept.
  rows: List<Size?>,
  // Its row j is for column j, and its column k for `rows[k]`.
  inverse: List<List<Wide>>,
  // Their product is the determinant of those rows, in that order.
  pivots: List<F64>,
}

// Each row's largest number should be near 1, or 0.
internal fn Basis.of(columns: [List<F64>]) -> Basis { Exchanges.settled(columns).basis() }

// Goes on to the rows whose rounding would move the most uncertain unknown least. That's slower,
// and seldom gains a factor of 2, so it only matters for columns that are on the edge of dependent.
internal fn Basis.surest(columns: [List<F64>], uncertainties: [F64]) -> Basis {
  var exchanges = Exchanges.settled(columns)
  unknown = uncertainties.find_max_by(uncertainty => uncertainty) else panic("there's a column")
  costs = List.filled_by(columns[0].size, i => {
    exchanges.evening[i] * unsigned_dot(columns.map(column => column[i]), uncertainties)
  })

  for _ in 0..most_exchanges * columns.size {
    (k, i) = exchanges.cheapest(unknown, costs) else break
    exchanges.exchange(k, i)
  }

  exchanges.basis()
}

fn Exchanges.settled(columns: [List<F64>]) -> Exchanges {
  var exchanges = Exchanges.new(columns)
  for _ in 0..most_exchanges * columns.size {
    k = exchanges.next_to_leave() else break
    i = exchanges.shares[k].find_max_by(share => share.high.abs()) else panic("a column has a row")
    exchanges.exchange(k, i)
  }

  exchanges
}

fn Exchanges.basis(self) -> Basis {
  Basis { rows: @picked.map(row => row.index()), inverse: @inverse(), pivots: @pivots }
}

fn Exchanges.new(columns: [List<F64>]) -> Exchanges {
  height = columns[0].size
  evening = List.filled_by(height, i => {
    total = columns.sum(column => column[i].abs())
    if total == 0.0 { 1.0 } else { 1.0 / total }
  })

  Exchanges {
    picked: List.filled_by(columns.size, j => Row.stand_in(j)),
    others: List.filled_by(height, i => Row.given(i)),
    shares: columns.map(column => {
      List.filled_by(height, i => Wide(column[i]).times(Wide(evening[i] / stand_in_size)))
    }),
    pivots: List.filled(columns.size, stand_in_size),
    evening,
  }
}

// A poor choice is undone before any more stand-ins leave, since the shares could otherwise double
// at every step.
fn Exchanges.next_to_leave(self) -> Size? {
  var best: Size? = none, to_beat = least_gain
  for k, row in @picked {
    gain = largest_size(@shares[k])
    if gain > 2.0 and row is :given(_) { return k }
    if gain > to_beat { (best, to_beat) = (k, gain) }
  }

  best
}

// The unknown is a sum of the picked rows, and each costs its weight times its `costs` entry. This
// finds the exchange that lowers the total most, if any does. No stand-in may be among the picked.
fn Exchanges.cheapest(self, unknown: Size, costs: [F64]) -> (Size, Size)? {
  own = @others.find(:stand_in(unknown)) else panic("no stand-in was kept")
  weights = @shares.map(shares => shares[own].high)
  prices = @picked.map(row => costs[row.index() else panic("no stand-in was kept")])
  var best: (Size, Size)? = none, to_beat = 0.999 * unsigned_dot(weights, prices)
  for i, row in @others {
    price = costs[row.index() else continue]
    shares = @shares.map(shares => shares[i].high)

    // As row i is given more weight, each picked row's passes through 0 at some step. The total is
    // least at the median of those steps, with the step 0 for row i itself.
    var steps: List<(F64, F64, Size?)> = [(0.0, price, none)]
    for k, share in shares {
      if share != 0.0 { steps.push((weights[k] / share, share.abs() * prices[k], k)) }
    }

    var rest = steps.sum(step => step.1) / 2.0
    for (step, pull, leaving) in steps.sorted_by(step => step.0) {
      rest -= pull
      if rest > 0.0 { continue }
      after = List.filled_by(shares.size, k => weights[k] - step * shares[k])
      total = step.abs() * price + unsigned_dot(after, prices)
      if total < to_beat and leaving is some(k) { (best, to_beat) = ((k, i), total) }
      break
    }
  }

  best
}

fn Exchanges.exchange(edit self, k: Size, i: Size) {
  @pivots.push(@shares[k][i].high * @evening_of(@picked[k]) / @evening_of(@others[i]))
  swap(edit @picked[k], edit @others[i])
  reciprocal = Wide(1.0).per(replace(edit @shares[k][i], Wide(1.0)))
  for edit share in @shares[k] { share = share.times(reciprocal) }
  for other in 0..@shares.size {
    if other == k { continue }
    @shares.edit_two(other, k, (shares, known) => {
      multiple = replace(edit shares[i], Wide(0.0))
      subtract_multiple(edit shares, multiple, known)
    })
  }
}

// The stand-ins are a multiple of the identity, so their shares are that multiple of the inverse.
fn Exchanges.inverse(self) -> List<List<Wide>> {
  size = @picked.size
  var inverse = List.filled(size, List.filled(size, Wide(0.0)))
  for k, row in @picked {
    if row is :stand_in(j) { inverse[j][k] = Wide(1.0 / stand_in_size) }
  }

  scales = @picked.map(row => Wide(@evening_of(row) / stand_in_size))
  for i, row in @others {
    if row is :stand_in(j) {
      inverse[j] = List.filled_by(size, k => @shares[k][i].times(scales[k]))
    }
  }

  inverse
}

fn Exchanges.evening_of(self, row: Row) -> F64 {
  if row is :given(i) { @evening[i] } else { 1.0 }
}

// The picked rows of a basis that kept no stand-in.
internal fn Basis.given_rows(self) -> List<Size> {
  @rows.map(row => row else panic("no stand-in was kept"))
}

// How far each unknown could move if each picked row's measurement moved by 1.
internal fn Basis.uncertainties(self) -> List<F64> {
  @inverse.map(row => row.sum(weight => weight.high.abs()))
}
