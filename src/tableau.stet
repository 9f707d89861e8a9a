// Looks for the whole counts with the largest sum, under limits on their weighted sums.
//
// This is Gomory's cutting-plane method, on the lexicographic dual simplex. It lets the counts be
// fractions, and begins with a sum that's too high. Each step enforces a limit that they break, or
// else cuts off a fraction, and never rules out an answer in whole numbers. The steps that it takes
// hardly depend on how large the counts are. All of its arithmetic is exact.

// The counts, each times the weight for its position, add up to no more than `most`.
pub data Limit { weights: Map<Size, Int>, most: Int }

// A whole number that can't be negative. It's `(row[0] - row[1]·t₁ - row[2]·t₂ - …) / denominator`,
// where each t is another such number, which is 0 for now.
type Row = List<i128>

// The rows are the sum, then each of the `size` counts, and then the room left under each limit.
pub type Tableau { size: Size, rows: List<Row>, denominator: i128 }

// `ceiling` is a sum that no answer exceeds. Returns none if a number is too large to work with.
pub fn Tableau.of(size: Size, limits: [Limit], ceiling: i128) -> Tableau? {
  require size > 0

  var rows: List<Row> = [row_of(size, 0, _ => -1)]
  for count in 0..size {
    rows.push(row_of(size, 0, at => if at == count { -1 } else { 0 }))
  }

  for limit in limits {
    rows.push(row_of(size, limit.most, at => limit.weights.get(at) else 0))
  }

  var start = Tableau { size, rows, denominator: 1 }
  try start.pivot(row_of(size, ceiling, _ => 1), 1)
  start
}

fn row_of(size: Size, first: i128, weight: fn(Size) -> Int) -> Row {
  List.filled_by(size + 1, at => if at == 0 { first } else { i128(weight(at - 1)) })
}

// No whole counts that are within the limits have a larger sum.
pub fn Tableau.ceiling(self) -> i128 { @rows[0][0].floor_div(@denominator) }

// The counts, rounded down. Returns none while they break a limit.
pub fn Tableau.counts(self) -> List<Int>? {
  if @rows.any(row => row[0] < 0) { return none }
  @rows[1..=@size].map(row => Int(row[0] / @denominator))
}

// Takes one step. Returns none if a number is too large to work with, and the tableau is then of no
// further use.
pub fn Tableau.tighten(edit self) -> ()? {
  row = copy @next_row()
  var best: Size? = none
  for column in 1..row.size {
    if row[column] >= 0 { continue }
    if best is some(other) and not try @costs_less(row, column, other) { continue }
    best = column
  }

  @pivot(row, best else panic("counts of 0 are within every limit"))
}

// The limit that's most broken, or else a cut that rules out the first fraction.
fn Tableau.next_row(self) -> Row {
  if @rows.min_by(row => row[0]) is some(worst) and worst[0] < 0 { return worst }
  source = @rows.first_where(row => row[0] % @denominator != 0)
    else panic("whole counts that are within the limits are the answer")
  source.map(cell => -cell.floor_mod(@denominator))
}

// Whether raising `row` by one column lowers the sum less than by the other. A tie goes to the next
// row that tells them apart, which keeps the method from going round in circles.
fn Tableau.costs_less(self, row: Row, column: Size, other: Size) -> Bool? {
  for each in @rows {
    gap = try cross(each[other], row[column], each[column], row[other])
    if gap != 0 { return gap < 0 }
  }

  false
}

// Makes `row` one of the t, in place of the one in `column`.
fn Tableau.pivot(edit self, row: Row, column: Size) -> ()? {
  (sign, denominator, earlier) = (row[column].sign(), row[column].abs(), @denominator)
  for edit each in @rows {
    factor = sign * each[column]
    if factor == 0 and denominator == earlier { continue }

    // The division is exact, as in Bareiss's elimination.
    for at, edit cell in each {
      cell = try cross(cell, denominator, factor, row[at]) / earlier
    }

    each[column] = -factor
  }

  @denominator = denominator
  some(())
}

// a·b - c·d
fn cross(a: i128, b: i128, c: i128, d: i128) -> i128? {
  (try a.checked_mul(b)).checked_sub(try c.checked_mul(d))
}
