// Picks one row for each column, as far from dependent as they can be, and inverts those rows in 32
// digits.
//
// It starts from stand-ins, which are the rows of a tiny multiple of the identity. Then it
// exchanges one row at a time, for as long as that makes the picked rows' determinant larger. So a
// pivot that has canceled is never used. A stand-in is kept in its place, and the inverse still
// shows which columns need a larger scale.

import ./grid { unsigned_dot }
import ./wide { Wide, largest_size, subtract_multiple }

// This is about 1e-27, which is safely above the rounding.
const stand_in_size: F64 = 1.0.ldexp(-90)

// An exchange has to multiply the determinant by more than this. It's near 1, so that the order of
// the rows hardly changes how good the pick is.
const least_gain = 1.05

// In the same way, `Basis.surest` only makes an exchange that leaves less than this share of its
// cost. Otherwise rounding could have two equally good rows take turns.
const most_cost_left = 0.999

// Few bases take over three exchanges for each column. Rounding mustn't keep them going, and a pick
// that's cut short is just a poorer one.
const most_exchanges = 100

type Row = given(Size) | stand_in(Size)

fn Row.index(self) -> Size? {
  if self is :given(i) { i } else { none }
}

type Exchanges {
  // Each given row counts as if it were multiplied by this, which makes its sizes add up to 1. Then
  // a row that cancels less is picked, precise or not.
  evening: List<F64>,
  picked: List<Row>,
  others: List<Row>,
  // The row `others[i]` is the sum of each row `picked[k]`, times `shares[k][i]`.
  shares: List<List<Wide>>,
  pivots: List<F64>,
}

// `picked[leaving]` and `others[entering]` trade places.
data Exchange { leaving: Size, entering: Size }

internal data Basis {
  // Each is none if a stand-in was kept.
  rows: List<Size?>,
  // Its row j is for column j, and its column k for `rows[k]`.
  inverse: List<List<Wide>>,
  // Their product is the determinant of those rows, in that order.
  pivots: List<F64>,
}

// Each row's largest number should be near 1, or 0.
internal fn Basis.of(columns: [List<F64>]) -> Basis { Exchanges.settled(columns).basis() }

// Goes on to the rows whose rounding would move the most uncertain unknown least. That's slower,
// and seldom gains a factor of 2, so it only matters for columns that are on the edge of dependent.
internal fn Basis.surest(columns: [List<F64>], uncertainties: [F64]) -> Basis {
  var exchanges = Exchanges.settled(columns)
  unknown = uncertainties.find_max_by(uncertainty => uncertainty) else panic("there's a column")
  costs = List.filled_by(columns[0].size, i => {
    exchanges.evening[i] * unsigned_dot(columns.map(column => column[i]), uncertainties)
  })

  for _ in 0..most_exchanges * columns.size {
    cheapest = exchanges.cheapest(unknown, costs) else break
    exchanges.make(cheapest)
  }

  exchanges.basis()
}

fn Exchanges.settled(columns: [List<F64>]) -> Exchanges {
  var exchanges = Exchanges.new(columns)
  for _ in 0..most_exchanges * columns.size {
    leaving = exchanges.next_to_leave() else break
    entering = exchanges.shares[leaving].find_max_by(share => share.high.abs())
      else panic("a column has a row")
    exchanges.make(Exchange { leaving, entering })
  }

  exchanges
}

fn Exchanges.basis(self) -> Basis {
  Basis { rows: @picked.map(row => row.index()), inverse: @inverse(), pivots: @pivots }
}

fn Exchanges.new(columns: [List<F64>]) -> Exchanges {
  height = columns[0].size
  evening = List.filled_by(height, i => {
    total = columns.sum(column => column[i].abs())
    if total == 0.0 { 1.0 } else { 1.0 / total }
  })

  Exchanges {
    picked: List.filled_by(columns.size, j => Row.stand_in(j)),
    others: List.filled_by(height, i => Row.given(i)),
    shares: columns.map(column => {
      List.filled_by(height, i => Wide(column[i]).times(Wide(evening[i] / stand_in_size)))
    }),
    pivots: List.filled(columns.size, stand_in_size),
    evening,
  }
}

// A poor choice is undone before any more stand-ins leave, since the shares could otherwise double
// at every step.
fn Exchanges.next_to_leave(self) -> Size? {
  var best: Size? = none, to_beat = least_gain
  for k, row in @picked {
    gain = largest_size(@shares[k])
    if gain > 2.0 and row is :given(_) { return k }
    if gain > to_beat { (best, to_beat) = (k, gain) }
  }

  best
}

// The unknown is a sum of the picked rows, and each costs its weight times its `costs` entry. This
// finds the exchange that lowers the total most, if any does. No stand-in may be among the picked.
fn Exchanges.cheapest(self, unknown: Size, costs: [F64]) -> Exchange? {
  own = @others.find(:stand_in(unknown)) else panic("no stand-in was kept")
  weights = @shares.map(shares => shares[own].high)
  prices = @picked.map(row => costs[row.index() else panic("no stand-in was kept")])
  var best: Exchange? = none, to_beat = most_cost_left * unsigned_dot(weights, prices)
  for entering, row in @others {
    price = costs[row.index() else continue]
    shares = @shares.map(shares => shares[entering].high)

    // If the entering row is given the weight `step`, each picked row loses that times its share.
    var crossings: List<Crossing> = [Crossing { step: 0.0, pull: price, leaving: none }]
    for k, share in shares {
      if share == 0.0 { continue }
      crossings.push(Crossing {
        step: weights[k] / share,
        pull: share.abs() * prices[k],
        leaving: k,
      })
    }

    median = weighted_median(crossings) else continue
    leaving = median.leaving else continue
    after = List.filled_by(shares.size, k => weights[k] - median.step * shares[k])
    total = median.step.abs() * price + unsigned_dot(after, prices)
    if total < to_beat { (best, to_beat) = (Exchange { leaving, entering }, total) }
  }

  best
}

// A step at which one row's weight passes through 0, so that the row isn't needed.
data Crossing {
  step: F64,
  // The row costs this much, times the distance from that step.
  pull: F64,
  // Which picked row it is, or none for the entering row.
  leaving: Size?,
}

// The total cost is least at the crossing that has half of the pull on each side.
fn weighted_median(crossings: [Crossing]) -> Crossing? {
  var rest = crossings.sum(crossing => crossing.pull) / 2.0
  for crossing in crossings.sorted_by(crossing => crossing.step) {
    rest -= crossing.pull
    if not (rest > 0.0) { return crossing }
  }

  none
}

fn Exchanges.make(edit self, exchange: Exchange) {
  (k, i) = (exchange.leaving, exchange.entering)
  @pivots.push(@shares[k][i].high * @evening_of(@picked[k]) / @evening_of(@others[i]))
  swap(edit @picked[k], edit @others[i])
  reciprocal = Wide(1.0).per(replace(edit @shares[k][i], Wide(1.0)))
  for edit share in @shares[k] { share = share.times(reciprocal) }
  for other in 0..@shares.size {
    if other == k { continue }
    @shares.edit_two(other, k, (shares, known) => {
      multiple = replace(edit shares[i], Wide(0.0))
      subtract_multiple(edit shares, multiple, known)
    })
  }
}

// The stand-ins are a multiple of the identity, so their shares are that multiple of the inverse.
fn Exchanges.inverse(self) -> List<List<Wide>> {
  size = @picked.size
  var inverse = List.filled(size, List.filled(size, Wide(0.0)))
  for k, row in @picked {
    if row is :stand_in(j) { inverse[j][k] = Wide(1.0 / stand_in_size) }
  }

  scales = @picked.map(row => Wide(@evening_of(row) / stand_in_size))
  for i, row in @others {
    if row is :stand_in(j) {
      inverse[j] = List.filled_by(size, k => @shares[k][i].times(scales[k]))
    }
  }

  inverse
}

fn Exchanges.evening_of(self, row: Row) -> F64 {
  if row is :given(i) { @evening[i] } else { 1.0 }
}

// The picked rows of a basis that kept no stand-in.
internal fn Basis.given_rows(self) -> List<Size> {
  @rows.map(row => row else panic("no stand-in was kept"))
}

// How far each unknown could move if each picked row's measurement moved by 1.
internal fn Basis.uncertainties(self) -> List<F64> {
  @inverse.map(row => row.sum(weight => weight.high.abs()))
}
