// The polynomial of degree four through five evenly spaced values on [0, 1], in Bernstein form.
//
// Such a polynomial lies between its least and greatest coefficient, and has no more roots than its
// coefficients have changes of sign. That shows cheaply that most steps hide no event.

// The fit is at this scale, so that no finite values make it or its slopes overflow. That moves
// none of its roots or turning points.
const scale = 1.0 / 512.0

internal inline fn through(values: [F64; 5]) -> [F64; 5] {
  (a, b, c) = (scale * values[0], scale * values[1], scale * values[2])
  (d, e) = (scale * values[3], scale * values[4])
  [
    a,
    (-13.0 * a + 48.0 * b - 36.0 * c + 16.0 * d - 3.0 * e) * (1.0 / 12.0),
    (13.0 * (a + e) - 64.0 * (b + d) + 120.0 * c) * (1.0 / 18.0),
    (-13.0 * e + 48.0 * d - 36.0 * c + 16.0 * b - 3.0 * a) * (1.0 / 12.0),
    e,
  ]
}

// An end is nearly zero if it's under this part of the inner coefficients.
const slight_part = 1e-6

// An end that's nearly zero counts as a root. Rounding may put one there, and a search for another
// would be drawn to it.
internal inline fn may_have_several_roots(coefficients: [F64; 5]) -> Bool {
  [a, b, c, d, e] = coefficients
  slight = slight_part * (b.abs() + c.abs() + d.abs())
  (first, last) = (zero_if_below(a, slight), zero_if_below(e, slight))
  changes(first, b) + changes(b, c) + changes(c, d) + changes(d, last) > 1
}

inline fn zero_if_below(x: F64, size: F64) -> F64 {
  if x.abs() < size { 0.0 } else { x }
}

// Returns 1 if two numbers differ in sign. Zero has a sign of its own.
inline fn changes(from: F64, to: F64) -> Int {
  Int(((from > 0.0) != (to > 0.0)) | ((from < 0.0) != (to < 0.0)))
}

// Returns the places where a polynomial changes direction, in order.
internal fn turning_points<m>(coefficients: [F64; m]) -> List<F64> {
  var points = List<F64>()
  if m > 2 {
    var slope = [0.0; m - 1], low = 0.0
    for j in 0..m - 1 { slope[j] = coefficients[j + 1] - coefficients[j] }

    // Between its own turning points, the slope has at most one root.
    for high in turning_points(slope) + [1.0] {
      if (value_at(slope, low) > 0.0) != (value_at(slope, high) > 0.0) {
        points.push(bisect(slope, low, high))
      }

      low = high
    }
  }

  points
}

// A value is flat near its turning point, so half of a float's digits are enough.
fn bisect<m>(coefficients: [F64; m], from: F64, to: F64) -> F64 {
  starts_positive = value_at(coefficients, from) > 0.0
  var low = from, high = to
  for _ in 0..30 {
    middle = 0.5 * (low + high)
    if (value_at(coefficients, middle) > 0.0) == starts_positive {
      low = middle
    } else {
      high = middle
    }
  }

  0.5 * (low + high)
}

// This is de Casteljau's algorithm.
inline fn value_at<m>(coefficients: [F64; m], x: F64) -> F64 {
  var values = copy coefficients
  for round in 1..m {
    for j in 0..m - round { values[j] += x * (values[j + 1] - values[j]) }
  }

  values[0]
}
