# Reviews

## 8 January 2027, at 63574e0: no bug found

### What I tried
I called the package from a built program of its own, and compared it with a model in Python that has
the same solar constants and twilight colors.

- **6,500 flights with 93,000 new arrival times.** They had poles, the date line, holding, repeated
  times, legs of a microsecond, `now` at and beside a waypoint, and the edge of each refusal.
  Refusals, airports and views agreed, events alternated, and no aircraft jumped or left the screen.
  Places, events and windows agreed too, but weren't compared after the wildest squeezes.
- **A million pixels of 500 maps and views,** from 1 × 1 to 16,384 × 16,384, with any alpha. Day and
  night were exact, and twilight was within one level.
- **Extremes:** both ends of the clock, longitudes and altitudes of 1e308, nearly opposite airports, a
  million waypoints, a flight along the edge of night, and 300 squeezes into a microsecond and back.
- **The demo,** with odd times and a missing folder.

### For the owner to decide
Each of these follows the ticket or NOTES.md, but could hurt a user. Times are UTC on 21 June 2027,
and the route is README.md's Pacific one unless another is given.

1. **Once an estimate runs out, no later one is taken.** At 12:00, a mistaken arrival of 12:02 is
   accepted. At 12:03, its correction to 17:00 is refused with `already_landed`, and the aircraft has
   no place. The same goes for a flight that holds past its last estimate. A caller who writes
   `route = route.with_arrival(…)`, as README.md does, has no earlier route to go back to. Should a
   late estimate be able to reopen a flight?
2. **A `now` that's out of date moves the aircraft, with no warning.** Give 18:00 at 12:00, and then an
   older estimate, of 17:00 at 11:55. The aircraft's place at 12:05 moves by 25 km. On the plan, 18:00
   with a `now` in 1970 moves its place at 12:00 by 362 km. Should a `now` that's earlier than the last
   one be refused?
3. **A delay at the gate shows the aircraft in the air.** A plan is parked at London from 08:00 to
   09:00, and lands at Paris at 10:00. At 08:30 its arrival becomes 13:00. At 11:00, an hour before it
   would really leave, it's 116 km on its way. Do you want a call for a new departure?
4. **A new arrival has a third refusal,** `too_long`, where the ticket gives two. 08:00 on 23 June is
   accepted, and a microsecond later isn't. This is NOTES.md's open question.
5. **Each new arrival makes later ones slower,** though README.md says "as often as you like". In all,
   500 took 0.06 s, 2,000 took 0.7 s and 20,000 took 79 s. The ticket asks only for hundreds, so this
   matters only if a caller passes its estimate again every second or every frame.

## 8 January 2027, at 1092b11: two bugs

### Bugs
1. **A program that makes a `Route` can't be released, even README.md's example.**
   - *Input:* in an empty folder, run `stet new . tool empty` and
     `stet add PATH_TO_THIS_FOLDER seatback/flightmap`. Save README.md's first example as
     src/main.stet, and run `stet release`. This is with stet 20270105-b000e3838.
   - *Right answer:* a release in out/, since SPEC.md asks for a package that other programs import.
     The same steps give one with the package at 3f7f9d6, before the work on new arrival times.
   - *What it did:* built nothing, and said `release: FAILED: 2 claims aren't proved`, at the package's
     src/events.stet:101 and src/proofs/steps.stet:40. The caller's `stet prove` fails too, even with
     `--thorough`, and copying in the package's proofs/found doesn't help the release.
   - *What doesn't show it:* the package's own `stet prove --thorough` and `stet release` pass. So do a
     caller's `stet build` and `stet prove deps`, and the release of a caller that only uses `shade`.
2. **Marking a waypoint panics if its longitude is past 180.**
   - *Input:* README.md's Pacific route, with its last longitude written as 235 and not -125. Take
     `flight_view(route, 1280, 720)`, and mark each waypoint with
     `view.pixel_of(Place { latitude: point.latitude, longitude: point.longitude })`.
   - *Right answer:* column 1152 and row 392 for the last, as with -125. NOTES.md says that any finite
     longitude is accepted, and `Route(…)` and `View(…)` do accept them. The type of `Place` has the
     range, but README.md and NOTES.md give it only for longitudes that are returned.
   - *What it did:* passed `stet check`, made the route and its view, and then panicked as the `Place`
     was made, with "The value doesn't meet its type's `where` clause" and exit code 101.

### What I tried
I looked where the last review didn't, from built programs that add the package.

- **Shipping:** building, proving and releasing a caller, and running the four benchmarks.
- **Other solar formulas, and the wildest squeezes:** 3,000 flights from 1950 to 2049, against a model
  with NOAA's formulas and exact fractions for times. Most were squeezed into a millisecond or less,
  up to three times. Sides agreed, and so did day and night, to 0.02° and a second, except inside a
  squeeze. Stretching one back magnifies its rounding, which left later places up to 540 m out.
- **Known answers:** 3,000 legs kept their events and view when cut into 60, and had the matching view
  when reversed or mirrored. 100 panned views of the whole world equaled the shifted map exactly.
- **Callers at the same time:** 250 seats that share a route and pictures, in tasks, parallel loops
  and isolated calls, on 1, 3 and 4 cores and without AVX-512. All got the same maps as one at a time.
- **A frame inside a larger buffer,** at 10 widths and 33 offsets. Nothing was drawn outside it.
- **The demo's picture,** which looks right, and saving it through a link, to an odd name or a folder.

### For the owner to decide
Each of these follows README.md or NOTES.md, but could hurt a user. Times are UTC.

1. **A parked aircraft gets a window if its two fixes are a centimeter apart.** Park at (51.47, -0.45)
   from 08:00 to 22:00 on 21 June 2027, and its sunset has none. With a second latitude of 51.4700001
   it's on the left, and with 51.4699999 on the right. You said that no side is better than a wrong
   one. Should "one place" be wider than 6 mm?
2. **A plan of just two airports is flown at ground level, with no warning.** From (35.55, 139.78) at
   08:00 that day to (37.62, -122.38) at 17:30, both at 0 m, the sunset is at 09:28 and the sunrise at
   14:18. With the demo's climb and descent, they're at 09:40 and 14:03. Should README.md warn of it?
3. **The map and the cabin can be two hours apart,** where NOTES.md says about a quarter of an hour.
   On 8 January 2027, fly from (51.47, -0.45) at 14:00 and 0 m, by (53.5, -3) at 14:25, to (49.5, -120)
   at 23:30, both at 11,000 m. The sunrise is at 18:24, and on the ground below it's at 20:19. Both
   are right, but a passenger may doubt one. Should the note say "sometimes hours"?
