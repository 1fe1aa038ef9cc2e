# Notes

## Open questions
- **Which plain run do the step counts match?** SPEC.md names no method. We take it to be the same
  method with the same arithmetic, run on one copy with ordinary floats. Another library's
  Dormand-Prince will take a similar number of steps, and not the same number.
- **Does time ever run backward?** SPEC.md doesn't say, so it doesn't. Output times that go back
  are refused, and a modeler who needs them can negate the rates.

## Rules that must always hold
1. My copy takes the same accepted and rejected steps as it would in a plain run by itself.
2. A step whose estimated error exceeds my tolerance is never accepted.
3. Another copy blowing up never changes my copy's results, by so much as a bit.
4. Nothing is reported past a stopping event.
5. Every copy comes back, in the order that I gave them, with a state for each time that it
   reached. If it didn't reach them all, it says why.
