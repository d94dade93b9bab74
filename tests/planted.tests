// Makes tables from known rows and columns, with fractional powers of all the base dimensions, and
// then leaves out some entries and spoils others.

import dimensioned { Base, Conflict, Dimension, Entry, Matrix, Position, Quantity }
import random

type Side = Int where 1 <= it <= 9

// The rows and columns are known, and some entries are given.
data Plan { rows: List<Dimension>, columns: List<Dimension>, given: List<Position> }

fn any_dimension(edit rng: random.Rng) -> Dimension {
  var dimension = Dimension.one()
  for base in Base.all {
    dimension = dimension.times(Dimension.of(base).power(rng.below(9) - 4, 1 + rng.below(3)))
  }

  dimension
}

fn any_plan(height: Side, width: Side, edit rng: random.Rng) -> Plan {
  var given = List<Position>()
  share = rng.float()
  for row in 0..height {
    for column in 0..width {
      if rng.float() < share { given.push(Position { row, column }) }
    }
  }

  Plan {
    rows: List.filled_by(height, _ => any_dimension(edit rng)),
    columns: List.filled_by(width, _ => any_dimension(edit rng)),
    given,
  }
}

// Every third blank is a zero, and the other entries all have different numbers.
fn Plan.quantity(self, at: Position) -> Quantity {
  is_zero = not @given.has(at) and (at.row + at.column) % 3 == 0
  value = if is_zero { 0 } else { 10 * at.row - at.column - 10_000 }
  Quantity(F64(value), @rows[at.row].per(@columns[at.column]))
}

fn Plan.entries(self) -> List<List<Entry>> {
  List.filled_by(@rows.size, row => List.filled_by(@columns.size, column => {
    at = Position { row, column }
    Quantity { value, dimension } = @quantity(at)
    if @given.has(at) {
      Entry.given(value, dimension)
    } else if value == 0.0 {
      Entry.blank
    } else {
      Entry.number(value)
    }
  }))
}

// Whether a chain of these entries leads from the position's row to its column.
fn is_joined(entries: [Position], at: Position) -> Bool {
  var rows = Set.of([at.row]), columns = Set<Size>()
  for _ in entries {
    for entry in entries {
      if rows.has(entry.row) or columns.has(entry.column) {
        rows.add(entry.row)
        columns.add(entry.column)
      }
    }
  }

  columns.has(at.column)
}

test "a table gives back its rows and columns, unless a blank isn't joined to the rest" (
  height: Side,
  width: Side,
  seed: u64,
) {
  var rng = random.new(seed)
  plan = any_plan(height, width, edit rng)
  matrix = Matrix.from_table(plan.entries()) catch :undetermined(at) {
    expect at.row < height and at.column < width and not is_joined(plan.given, at)
    return
  }

  for row in 0..height {
    for column in 0..width {
      expect matrix.get(row, column) == plan.quantity(Position { row, column })
    }
  }
}

test "one wrong entry is refused exactly when a loop goes through it" (
  height: Side,
  width: Side,
  base: Base,
  seed: u64,
) {
  var rng = random.new(seed)
  plan = any_plan(height, width, edit rng)
  wrong = rng.choice(plan.given) else return
  var table = plan.entries()
  slip = Dimension.of(base).power(1, 1_000_000_007)
  table[wrong.row][wrong.column] = :given(1.0, plan.quantity(wrong).dimension.times(slip))

  is_in_loop = is_joined(plan.given.filter(at => at != wrong), wrong)
  _ = Matrix.from_table(table) catch e {
    if e is :conflict(conflict) {
      expect is_in_loop and conflict.entries.any(entry => entry.position == wrong)
      expect_real_loop(conflict, table)
    } else {
      expect e is :undetermined(_) and not is_in_loop
    }

    return
  }

  expect not is_in_loop
}

fn expect_real_loop(conflict: Conflict, table: [List<Entry>]) {
  positions = conflict.entries.map(entry => entry.position)
  expect Set.of(positions).size == positions.size

  var implied = Dimension.one()
  for k, at in positions {
    next = positions[(k + 1) % positions.size]
    expect if k % 2 == 0 { at.column == next.column } else { at.row == next.row }
    dimension = conflict.entries[k].dimension
    expect table[at.row][at.column] is :given(_, given) and given == dimension
    if k > 0 {
      implied = if k % 2 == 1 { implied.times(dimension) } else { implied.per(dimension) }
    }
  }

  expect conflict.implied == implied and implied != conflict.entries[0].dimension
}
