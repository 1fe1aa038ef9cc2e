# Notes

## Open questions
- **Should a dip across zero that's only the method's error be an event?** Today it is. So a rocket
  that rests at height 0 until its thrust passes its weight is stopped at lift-off, as if it had
  landed, in about 1 copy in 20, and in over half if the push begins very gently. Ignoring small
  dips would cure that, but a copy that really sinks would then be stopped late and below its floor.
  We keep the early stop, since nothing may be reported past one. The same goes for a condition that
  stays within its own rounding of zero for a whole step.
- **Should a condition limit the step size?** Today only the state does, so a straight flight passes
  unseen through a small obstacle whose condition is `distance - radius`. Shortening the steps would
  find more of those, but watching a condition would then change a copy's steps.
- **Does a copy stop or stall, if its rates aren't defined past its stop?** Today it stalls, as
  `:not_finite`, since no step can cross zero. A tank that drains at `sqrt(height)` does that, unless
  the height is clamped at 0. Calling it a stop would need a rule for how near zero is near enough.
- **Should a panic in a modeler's function end only its copy?** Today it ends the whole call. So a
  table lookup in `Lanes.map` that can't take a NaN lets one blown-up copy lose every result. We count
  that as the modeler's bug. The alternative is to catch it, and run that block's copies one by one.
- **Which plain run do the step counts match?** SPEC.md names no method. We take it to be the same
  method with the same arithmetic, run on one copy with ordinary floats. Another library's
  Dormand-Prince will take a similar number of steps, and not the same number.
- **Does time ever run backward?** SPEC.md doesn't say, so it doesn't. Output times that go back
  are refused, and a modeler who needs them can negate the rates.

## Rules that must always hold
1. My copy takes the same accepted and rejected steps as it would in a plain run by itself.
2. A step whose estimated error exceeds my tolerance is never accepted.
3. Another copy blowing up never changes my copy's results, by so much as a bit.
4. Nothing is reported past a stopping event.
5. Every copy comes back, in the order that I gave them, with a state for each time that it
   reached. If it didn't reach them all, it says why.

## Other rules that a user would notice
- Only the last output time affects a copy's steps. The others are interpolated, to fourth order.
- A copy whose start has an infinity or a NaN in its state or rates, or a NaN in a condition, stalls
  with no steps. Outputs at the start time still repeat the state that was given.
- Any other copy with no outputs, or none after its start, finishes with no steps.
- A step is never shorter than about 16 units in the last place of its time, even if `max_step` is,
  unless it's the last. A copy stalls when such a step is rejected.
- A step in which a condition is found to be NaN is rejected. A NaN that's only met while an event
  is being located counts as past zero. A condition may be infinite.
- A condition that starts at exactly zero has an event when it leaves zero only if its trigger is
  `:falling` or `:rising`, and it leaves that way. While it leaves, and for as long as it grows a
  hundredfold with each step, a swing across zero and back within a step counts only if it's well
  beyond the error of the interpolation and of rounding.
- Samples and events at exactly the time of a stop are kept. Events at one time are in the order of
  their triggers, and the first that stops is the one that's named.
- The step in which a copy stops counts as accepted.
