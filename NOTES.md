# Notes

## Open questions
- Should a copy slide on along a curved barrier? The method's error, and not only rounding, moves it
  off a curve. Carrying on would report it past the barrier by that error, against rule 8. So for now
  it stalls there, and rule 12 is for the barriers that a copy follows to within rounding.
- Is a spot check enough against an inner call that mixes copies? Checking every use of the rates would
  double the work of every sweep. So for now a brief use can be missed, as README.md says.

## Rules that must always hold
1. My copy takes the same accepted and rejected steps as it would in a plain run by itself. That's
   the same method with the same arithmetic, on ordinary floats.
2. A step whose estimated error exceeds my tolerance is never accepted.
3. No copy's results depend on another copy's, by so much as a bit, even if that one blows up. A
   program whose inner call would mix them is refused, within README.md's limit on that.
4. Nothing is reported past a stopping event.
5. Every copy comes back, in the order that I gave them, with a state for each time that it
   reached. If it didn't reach them all, it says why.
6. A copy that flies into an obstacle stops where it first touches, if its condition turns only once
   in that step and isn't nearly level until it dips, unless I asked to pass over that crossing. That's
   so even if the condition is level afterwards, or the copy has just changed. One that passes clear
   isn't stopped.
7. Each crossing that isn't passed over changes my copy exactly once, and everything that's reported
   after it follows from the changed state. Carrying on neither repeats nor loses a crossing, for any
   trigger.
8. My copy is never reported past a barrier by more than rounding, within README.md's limits on
   finding events. That includes the rounding that adds up while it slides. If a change can't keep it
   on its side, it stalls there as chattering.
9. With a count of k, a trigger first fires at its crossing number k + 1, never sooner or later.
   A count on a barrier is refused, since the copy would go through it.
10. Until it fires, my copy has the same steps and samples, to the last bit, as it would if that
    trigger only recorded.
11. A condition that leaves zero slowly and never returns gives no false event, within README.md's
    limits on finding events.
12. A copy that only slides along a barrier carries on, however many steps it takes, and one that's
    pushed through stalls.

## Other rules that a user would notice
- Time runs only forward. Output times that go back are refused.
- A condition doesn't limit the step size.
- A dip across zero that's only the method's error is an event, unless the condition is still leaving
  zero, as below.
- A copy whose rates aren't defined past its stop stalls, as `:not_finite`.
- A panic in a modeler's function is the modeler's bug, and ends the whole call.
- An inner call that would mix copies is refused by a panic and not a failure, since the outer function
  would have to catch a failure and return some number.
- Only the last output time affects a copy's steps. The others are interpolated, to fourth order.
- A copy whose start has an infinity or a NaN in its state or rates, or a NaN in a condition, stalls
  with no steps. Outputs at the start time still repeat the state that was given.
- Any other copy with no outputs, or none after its start, finishes with no steps.
- A step is never shorter than about 16 units in the last place of its time, even if `max_step` is,
  unless it's the last. A copy stalls when such a step is rejected.
- A step is rejected if a condition is NaN at its end or one of its quarter points. A NaN that's
  only met in looking for a nearest approach is passed over, and one that's met while an event is
  being located counts as past zero. A condition may be infinite.
- A condition is nearly level if it changes by less than a millionth of its distance from zero. So is
  one that dips and is back at its starting level, for good, within a step's first millionth.
- A nearest approach that's next to a step's start or end counts only if it's well beyond the
  rounding there, so that a copy can be restarted on a surface after a bounce. A condition that
  begins a copy's first step at zero, or its first after a change, is searched for a hop instead.
- A condition that starts at exactly zero has an event when it leaves zero only if its trigger is
  `:falling` or `:rising`, and it leaves that way. In a step that it begins at zero, or in which it
  grows a hundredfold, a swing across zero and back counts only if it's well beyond the error of the
  interpolation and of rounding. That holds until it first stops moving away, even through changes.
- Until then, a step's end that's on a new side of zero doesn't count either, if it's heading back and
  the step's estimated error is over a quarter of it. Nor does any level within 16 times that one.
- If a change interrupts one of those steps, where the curve can't follow some component, the condition
  stays on its side until it's beyond that error, which is at most 16 absolute and relative tolerances.
  So its event for leaving zero may be late, or may not come if it stays that small.
- Samples and events at exactly the time of a stop are kept. Events at one time are in the order of
  their triggers, and the first that stops is the one that's named.
- The step in which a copy stops or changes counts as accepted.
- `solve_with_events` refuses a change or a barrier, since it has no function to make one with.
- A change that would fire twice at one time isn't listed the second time. Nor are the events that
  would follow it, or follow a change that gives an infinity or a NaN.
- A crossing that comes less than a float of time after a change, by the changed copy's own steps,
  is a further event at that time.
- A change that's met on a copy's last allowed try is made, and then the copy stalls.
- A copy whose rates or conditions couldn't start a new copy after a change stalls as not finite.
- A change that moves a condition off the exact zero that it started at is that condition leaving
  zero. One that moves a condition off the zero at which it fired gives no event, unless it carries
  the copy past a barrier.
- A copy that starts past a barrier, however slightly, isn't held by it or reported. One that starts
  exactly on a barrier that watches both directions may leave either way.
- A barrier doesn't fire again when a copy that has rested on it is pushed through, as by a kick or by
  gravity that comes back on. The copy stalls there as chattering.
- A push that moves a sliding copy by less than about four roundings in each step is taken for rounding.
- If changes would leave a copy past a barrier, none of that time's changes is made, and the copy
  stalls as chattering. That's so even if they would set off a stop.
- As a copy lifts off a barrier, a dip within a step that's only the method's error is ignored, as it
  is for a start at zero. So a sample can be past the barrier by that error.
- A crossing that's passed over is followed as a recorded one is. So one that a change sets off is
  counted, and one in the rest of a step that a change interrupts isn't. A change that's passed over
  hasn't been made, so it may still fire at that same time, if other changes set it off.
