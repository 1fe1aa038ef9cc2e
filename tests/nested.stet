// Three copies whose rates work out an integral by a call of their own. This prints where they end.
//
//     nested each|captured USE FIRST_PARAMETER

import ensemble { Lanes, Start, Trigger }

// How the inner call uses the outer copy's number.
type Use =
  | constant
  | growing
  | late
  | midway
  | times_state
  | second_copy
  | in_condition
  | in_late_condition
  | in_change

const outputs = [1.0]

fn integral(use: Use, gain: Lanes) -> F64 {
  if use == :constant {
    starts = [Start<1, 0> { state: [0.0], outputs }]
    runs = ensemble.solve(starts, (_, _, _) => [gain]) catch _ { return 0.0 }
    return runs[0].last.state[0]
  }

  starts = [0.0, 1.0].map(weight => Start { state: [0.0], parameters: [weight], outputs })
  triggers: [Trigger; 2] = [:stop(:rising), :change(:rising)]
  runs = ensemble.solve_with_changes(
    starts,
    (t, z, weight) => [inner_rate(use, gain, t, z[0], weight[0])],
    triggers,
    (t, z, _) => [z[0] - inner_mark(use, gain, t), t - 0.25],
    (_, _, z, _) => [if use == :in_change { z[0] + gain } else { z[0] }],
  ) catch _ {
    return 0.0
  }

  runs[1].last.state[0]
}

fn inner_rate(use: Use, gain: Lanes, t: Lanes, z: Lanes, weight: Lanes) -> Lanes {
  one = Lanes.of(1.0)
  match use {
    :growing => gain * t
    :late => (t - 0.9).if_positive(gain, one)
    :midway => (0.1 - (t - 0.5).abs()).if_positive(gain, Lanes.of(0.0))
    :times_state => one + gain * z
    :second_copy => gain * weight
    else => one
  }
}

fn inner_mark(use: Use, gain: Lanes, t: Lanes) -> Lanes {
  match use {
    :in_condition => 0.2 * gain + 0.1
    :in_late_condition => (t - 0.5).if_positive(0.1 * gain + 0.6, Lanes.of(99.0))
    else => Lanes.of(99.0)
  }
}

fn main() -> u8 {
  [form, name, first] = Env.args() else return 2
  (is_each, use) = (form == "each", Use.from_name(name) else return 2)
  starts = [first.to_float() else F64.nan(), 2.0, 3.0].map(p => Start {
    state: [0.0],
    parameters: [p],
    outputs,
  })

  runs = ensemble.solve(starts, (_, _, p) => {
    [
      if is_each {
        p[0].map(x => integral(use, Lanes.of(x)))
      } else {
        Lanes.of(integral(use, p[0]))
      },
    ]
  })

  Console.print(runs.map(run => run.last.state[0].to_fixed(6)).join(" "))
  0
}
