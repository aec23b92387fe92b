# Reviews

## 8 January 2027, at 63574e0: no bug found

### What I tried
I called the package from a built program of its own, and compared it with a model in Python that has
the same solar constants and twilight colors.

- **6,500 flights with 93,000 new arrival times.** They had poles, the date line, holding, repeated
  times, legs of a microsecond, `now` at and beside a waypoint, and the edge of each refusal.
  Refusals, airports and views agreed, events alternated, and no aircraft jumped or left the screen.
  Places, events and windows agreed too, but weren't compared after the wildest squeezes.
- **A million pixels of 500 maps and views,** from 1 × 1 to 16,384 × 16,384, with any alpha. Day and
  night were exact, and twilight was within one level.
- **Extremes:** both ends of the clock, longitudes and altitudes of 1e308, nearly opposite airports, a
  million waypoints, a flight along the edge of night, and 300 squeezes into a microsecond and back.
- **The demo,** with odd times and a missing folder.

### For the owner to decide
Each of these follows the ticket or NOTES.md, but could hurt a user. Times are UTC on 21 June 2027,
and the route is README.md's Pacific one unless another is given.

1. **Once an estimate runs out, no later one is taken.** At 12:00, a mistaken arrival of 12:02 is
   accepted. At 12:03, its correction to 17:00 is refused with `already_landed`, and the aircraft has
   no place. The same goes for a flight that holds past its last estimate. A caller who writes
   `route = route.with_arrival(…)`, as README.md does, has no earlier route to go back to. Should a
   late estimate be able to reopen a flight?
2. **A `now` that's out of date moves the aircraft, with no warning.** Give 18:00 at 12:00, and then an
   older estimate, of 17:00 at 11:55. The aircraft's place at 12:05 moves by 25 km. On the plan, 18:00
   with a `now` in 1970 moves its place at 12:00 by 362 km. Should a `now` that's earlier than the last
   one be refused?
3. **A delay at the gate shows the aircraft in the air.** A plan is parked at London from 08:00 to
   09:00, and lands at Paris at 10:00. At 08:30 its arrival becomes 13:00. At 11:00, an hour before it
   would really leave, it's 116 km on its way. Do you want a call for a new departure?
4. **A new arrival has a third refusal,** `too_long`, where the ticket gives two. 08:00 on 23 June is
   accepted, and a microsecond later isn't. This is NOTES.md's open question.
5. **Each new arrival makes later ones slower,** though README.md says "as often as you like". In all,
   500 took 0.06 s, 2,000 took 0.7 s and 20,000 took 79 s. The ticket asks only for hundreds, so this
   matters only if a caller passes its estimate again every second or every frame.
