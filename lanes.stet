// One number from each of several copies, with arithmetic that works on all of them at once.
//
// Code outside the package can't read a lane or compare two Lanes, so nothing here lets one copy
// affect another. Keep it so: every `pub` function here works lane by lane. mixing.stet has the one
// other way.

// One AVX-512 vector, or two of AVX2. Any wider, and a small system wouldn't fit in the registers.
internal const width = 8

internal type Lane = Int where 0 <= it < width

pub type Lanes { internal lane: [F64; width] }

pub Lanes is vector

internal inline fn Lanes.by(value: fn(Lane) -> F64) -> Lanes {
  var lane = [0.0; width]
  for k in 0..width { lane[k] = value(k) }
  Lanes { lane }
}

// Returns the same number for every copy.
pub inline fn Lanes.of(x: F64) -> Lanes { Lanes { lane: [x; width] } }

// Applies any function of one float. It mustn't panic on any float, since it also sees idle lanes
// and copies that are blowing up.
pub inline fn Lanes.map(self, f: pure fn(F64) -> F64 uses nothing) -> Lanes {
  Lanes.by(k => f(@lane[k]))
}

// Like `map`, for a function of two floats.
pub inline fn Lanes.map_with(
  self,
  other: Lanes,
  f: pure fn(F64, F64) -> F64 uses nothing,
) -> Lanes {
  Lanes.by(k => f(@lane[k], other.lane[k]))
}

// These two are the operators `*` and `/`.
pub inline fn Lanes.times(self, other: Lanes) -> Lanes { @map_with(other, (a, b) => a * b) }
pub inline fn Lanes.over(self, other: Lanes) -> Lanes { @map_with(other, (a, b) => a / b) }

// Returns `self * by + plus`, with a single rounding.
pub inline fn Lanes.mul_add(self, by: Lanes, plus: Lanes) -> Lanes {
  Lanes.by(k => @lane[k].mul_add(by.lane[k], plus.lane[k]))
}

// Returns `then` for the copies whose number is above zero, and `otherwise` for the rest.
pub inline fn Lanes.if_positive(self, then: Lanes, otherwise: Lanes) -> Lanes {
  Lanes.by(k => if @lane[k] > 0.0 { then.lane[k] } else { otherwise.lane[k] })
}

pub inline fn Lanes.min(self, other: Lanes) -> Lanes { @map_with(other, (a, b) => min(a, b)) }
pub inline fn Lanes.max(self, other: Lanes) -> Lanes { @map_with(other, (a, b) => max(a, b)) }
pub inline fn Lanes.abs(self) -> Lanes { @map(x => x.abs()) }
pub inline fn Lanes.sqrt(self) -> Lanes { @map(x => x.sqrt()) }

// These are long, and a copy in every stage slows a build. The compiler may still inline a sine,
// since it's often of the time alone, and then the last two stages share it. Don't force that with
// `inline`, which can leave it scalar in a closure.
pub simd fn Lanes.exp(self) -> Lanes {
  claim every k in 0..width { identical(result.lane[k], @lane[k].exp()) }

  @map(x => x.exp())
}

pub simd fn Lanes.ln(self) -> Lanes {
  claim every k in 0..width { identical(result.lane[k], @lane[k].ln()) }

  @map(x => x.ln())
}

pub fn Lanes.sin(self) -> Lanes {
  claim every k in 0..width { identical(result.lane[k], @lane[k].sin()) }

  @map(x => x.sin())
}

pub fn Lanes.cos(self) -> Lanes {
  claim every k in 0..width { identical(result.lane[k], @lane[k].cos()) }

  @map(x => x.cos())
}

internal inline fn several<n>(value: fn(Int) -> Lanes) -> [Lanes; n] {
  claim every i in 0..n { identical(result[i], value(i)) }

  var all = [Lanes.of(0.0); n]
  for i in 0..n { all[i] = value(i) }
  all
}

// Returns one copy's numbers.
internal inline fn column<n>(rows: [Lanes; n], k: Lane) -> [F64; n] {
  claim every i in 0..n { identical(result[i], rows[i].lane[k]) }

  var values = [0.0; n]
  for i in 0..n { values[i] = rows[i].lane[k] }
  values
}

internal inline fn set_column<n>(edit rows: [Lanes; n], k: Lane, values: [F64; n]) {
  claim every j in 0..width {
    identical(column(rows, j), if j == k { values } else { column(old rows, j) })
  }

  for i in 0..n { rows[i].lane[k] = values[i] }
}

// Returns one copy's numbers in every lane.
internal inline fn spread<n>(values: [F64; n]) -> [Lanes; n] {
  several<n>(i => Lanes.of(values[i]))
}

// Calls a modeler's function.
internal inline fn call<n, p, m>(
  f: pure fn(Lanes, [Lanes; n], [Lanes; p]) -> [Lanes; m] uses nothing,
  time: Lanes,
  state: [Lanes; n],
  parameters: [Lanes; p],
) -> [Lanes; m] {
  claim every k in 0..width {
    if is_lanewise(f) {
      identical(column(result, k), alone(f, time.lane[k], column(state, k), column(parameters, k)))
    }
  }

  proof unfold is_lanewise(f)
  f(time, state, parameters)
}

// Says that a modeler's function gives each lane what it would give that copy alone.
internal spec fn is_lanewise<n, p, m>(
  f: pure fn(Lanes, [Lanes; n], [Lanes; p]) -> [Lanes; m] uses nothing,
) -> Bool {
  opaque
  every time: Lanes {
    every state: [Lanes; n] {
      every parameters: [Lanes; p] {
        every k in 0..width {
          identical(
            column(f(time, state, parameters), k),
            alone(f, time.lane[k], column(state, k), column(parameters, k)),
          )
        }
      }
    }
  }
}

// What a modeler's function returns when every lane holds the same copy.
internal spec fn alone<n, p, m>(
  f: pure fn(Lanes, [Lanes; n], [Lanes; p]) -> [Lanes; m] uses nothing,
  time: F64,
  state: [F64; n],
  parameters: [F64; p],
) -> [F64; m] {
  opaque
  column(f(Lanes.of(time), in_every_lane(state), in_every_lane(parameters)), 0)
}

spec fn in_every_lane<n>(values: [F64; n]) -> [Lanes; n] {
  claim every i in 0..n { identical(result[i].lane[0], values[i]) }

  var all = [Lanes.of(0.0); n]
  for i in 0..n { all[i] = Lanes.of(values[i]) }
  all
}
