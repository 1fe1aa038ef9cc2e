# Notes

There are no open questions. The numbered limits are those in README.md.

## Rules that must always hold
1. My copy takes the same accepted and rejected steps as it would in a plain run by itself. That's
   the same method with the same arithmetic, on ordinary floats. No other copy changes its results by
   so much as a bit, even by blowing up. A program whose inner call would mix copies is refused, but
   only by a spot check (limit 17).
2. A step whose estimated error exceeds my tolerance is never accepted.
3. Nothing is reported past a stopping event. Limit 14 narrows this, since a change that's due with a
   stop at time 0 can be made just before it.
4. Every copy comes back, in the order that I gave them, with a state for each time that it
   reached. If it didn't reach them all, it says why.
5. A copy that flies into an obstacle stops where it first touches, unless I asked to pass over that
   crossing. That's so even if the condition is level afterwards, or the copy has just changed. One
   that passes clear isn't stopped. The condition has to turn only once in that step, and not be
   nearly level until it dips (limit 1). This is also narrowed by limits 3, 5 and 9, on missed stops,
   and by limits 4 and 8, on false ones.
6. With a count of k, a trigger first fires at its crossing number k + 1, never sooner or later, and
   then at every crossing. Until it fires, my copy has the same steps and samples, to the last bit, as
   it would if that trigger only recorded. A count on a barrier is refused, since the copy would go
   through it. Limits 1, 4, 5, 6, 8, 9, 13 and 15 narrow which crossings are counted.
7. Each time that a change fires, it changes my copy exactly once, and everything that's reported after
   it follows from the changed state. Carrying on neither repeats nor loses a crossing, for any
   trigger. Limits 1, 5, 6, 9 and 13 narrow this by losing crossings, limit 15 by repeating one, and
   limit 14 for a sample at time 0.
8. My copy is never reported past a barrier by more than rounding, which includes the rounding that
   adds up while it slides. If it's pushed through, or a change can't keep it on its side, it stalls
   there as chattering. Limits 1, 7, 9, 11 and 16 narrow that. A copy that only slides along a barrier
   carries on, however many steps it takes, though it may stall on a curved one (limit 10).
9. A condition that leaves zero slowly and never returns gives no false event. Limit 8 narrows this.

## Other rules that a user would notice

### Steps and starts
- A panic in a modeler's function is the modeler's bug, and ends the whole call.
- Only the last output time affects a copy's steps. The others are interpolated, to fourth order.
- A copy whose start has an infinity or a NaN in its state or rates, or a NaN in a condition, stalls
  as not finite, with no steps. Outputs at the start time still repeat the state that was given. A
  copy stalls in the same way if a change leaves it with such rates or conditions.
- Any other copy with no outputs, or none after its start, finishes with no steps.
- A step is never shorter than about 16 units in the last place of its time, even if `max_step` is,
  unless it's the last. A copy stalls when such a step is rejected.
- The step in which a copy stops or changes counts as accepted.

### Events
- A step is rejected if a condition is NaN at its end or one of its quarter points. A NaN that's
  only met in looking for a nearest approach is passed over, and one that's met while an event is
  being located counts as past zero. A condition may be infinite.
- A condition is nearly level if it changes by less than a millionth of its distance from zero. So is
  one that dips and is back at its starting level, for good, within a step's first millionth.
- A nearest approach that's next to a step's start or end counts only if it's well beyond the
  rounding there, so that a copy can be restarted on a surface after a bounce. A condition that
  begins a copy's first step at zero, or its first after a change, is searched for a hop instead.
- Samples and events at exactly the time of a stop are kept. Of several stops at one time, the one
  whose trigger comes first is named.

### Conditions that leave zero
- A condition that starts at exactly zero has an event when it leaves zero only if its trigger is
  `:falling` or `:rising`, and it leaves that way. That's so too if a change moves it off that zero.
- A condition that started or fired at zero is doubted until it first stops moving away, even through
  changes. In a step that it begins at zero, or in which it grows a hundredfold, a swing across zero
  and back counts only if it's well beyond the error of the interpolation and of rounding.
- While it's doubted, a step's end that's on a new side of zero doesn't count either, if it's heading
  back and the step's estimated error is over a quarter of it. Nor does any level within 16 times
  that one.
- If a change interrupts one of those steps, where the curve can't follow some component, the condition
  stays on its side until it's beyond that error, which is at most 16 absolute and relative tolerances.

### Changes and barriers
- A change that would fire twice at one time isn't listed the second time. Nor are the events that
  would follow it, or follow a change that gives an infinity or a NaN.
- A crossing that comes less than a float of time after a change, by the changed copy's own steps,
  is a further event at that time.
- A change that's met on a copy's last allowed try is made, and then the copy stalls.
- A change that moves a condition off the zero at which it fired gives no event, unless it carries
  the copy past a barrier.
- A barrier doesn't fire again when a copy that has rested on it is pushed through, as by a kick or by
  gravity that comes back on. A push that moves a sliding copy by less than about four roundings in
  each step is taken for rounding.
- If changes would leave a copy past a barrier, none of that time's changes is made. That's so even
  if they would set off a stop.
- A crossing that's passed over is followed as a recorded one is. So one that a change sets off is
  counted, and one in the rest of a step that a change interrupts isn't. A change that's passed over
  hasn't been made, so it may still fire at that same time, if other changes set it off.
