// Three copies whose rates work out an integral by a call of their own. This prints where they end.
//
//     nested each|captured FIRST_PARAMETER

import ensemble { Lanes, Start }

const outputs = [1.0]

fn integral(gain: Lanes) -> F64 {
  starts = [Start<1, 0> { state: [0.0], outputs }]
  runs = ensemble.solve(starts, (_, _, _) => [gain]) catch _ { return 0.0 }
  runs[0].last.state[0]
}

fn main() -> u8 {
  [form, first] = Env.args() else return 2
  is_each = form == "each"
  starts = [first.to_float() else F64.nan(), 2.0, 3.0].map(p => Start {
    state: [0.0],
    parameters: [p],
    outputs,
  })

  runs = ensemble.solve(starts, (_, _, p) => {
    [if is_each { p[0].map(x => integral(Lanes.of(x))) } else { Lanes.of(integral(p[0])) }]
  })

  Console.print(runs.map(run => run.last.state[0].to_fixed(6)).join(" "))
  0
}
