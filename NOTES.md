# Notes

There are no open questions about the spec.

## Rules that must always hold
1. A section is never called washed unless every step of the recipe flowed through it, in order, for
   long enough and hot enough, since beer was last in it. In a tank, every step has to go in by its
   ball and out by another end, while the tank is being drained.
2. A dead-end branch gets no credit from flow past its mouth.
3. An unknown valve never helps: a section that's called clean would be clean whichever way that
   valve really stood. If beer would be flagged in a section for some way that the valve stood, it's
   flagged there.
4. Beer that goes through or into a section that's unwashed, unrinsed or left standing too long is
   always flagged, or warned of if it came by a `fill`. For a top-up, the beer that's in the tank
   and its time there don't count against it. That never changes the verdict on any other section.
5. A wash by the book is always accepted: a section that the log shows was properly washed and
   rinsed, and used in time, is not flagged.
6. A chemical that needs rinsing is never forgotten by a tank until the log fills or empties it, or
   it's rinsed out of a checked tank that holds only chemicals that were pumped in.
7. A line that can't be understood is never skipped. The command names it, and gives no verdict.
8. Repeating a valve's position in mid-log never adds a transfer or a flag.

## Other rules
These are the ones that neither SPEC.md nor README.md gives.

### Flows
- Liquid moves only when a pump runs. A transfer by gravity or gas pressure has to be laid out and
  logged as if it had a pump, or it isn't seen.
- A route ends at a tank unless liquid passes through it, so to wash pipes with liquid from a beer
  tank, log a `fill` with that liquid first.
- Pumps whose pipes may be joined make one flow, which carries all that any of them may draw. If
  that's more than one liquid, nothing gets credit. Meeting in a tank, a ball or a drain doesn't
  join them, unless liquid passes through that tank.
- A flow gets no credit if a pump's outlet may lead back to its intake other than by a tank that's a
  source, or if one of its pumps isn't known to have both a source and a way out.
- A split flow washes both legs, if each has a way in and another way out, however little it took.
- Beer or a chemical gets into every branch that's open to it, even a dead end or for an instant,
  and only flow through the branch gets it out.
- A stopped pump isn't dirtied by liquid at its ends.
- Wash liquid carries no dirt from one section into the next. Each section is judged by the liquids
  that were pumped to it.

### Washes
- Every section starts the log unwashed.
- A step's time adds up across other liquids, and across breaks no longer than `pause`. Neither a
  step nor a whole wash has an upper limit, so the last step may come long after the rest if other
  cleaning liquids kept flowing.
- More of the last step moves a wash's end. If that step's time has started over, the earlier wash
  stands, with its own end, until the step has had its whole time again.
- The hold time runs until beer first goes through. If that's in doubt, it runs until the latest
  time that the beer could have. It's only for washed sections: a dirty one is flagged however
  briefly it stood.
- A later chemical doesn't undo a no-rinse sanitizer. Caustic and a rinse after the sanitizer leave
  the section clean until its hold time is up.
- One rinse counts for every chemical that's in a section. The report names only the one that needs
  the most rinsing.
- Two readings may be any time apart. Two hot ones a day apart, in one unbroken flow, make the whole
  day hot.
- If an unknown valve or a source in doubt decides whether a reading is from a section's line, the
  time on each side of that reading isn't hot for the section.

### What tanks hold
- Beer that may have been pumped into a tank is in it until the next `fill` or `empty`. So is a
  chemical, except that a no-rinse one leaves an empty tank empty. Rinse liquid changes nothing,
  unless it passes through, so a diluted caustic tank still washes.
- A tank that was empty when a chemical went in is a source in doubt (`BBT?`), until a `fill`, until
  it's empty again, or until beer may have gone in. It dirties pipes, and cleans none.
- A tank is refilled by a `fill` or an `empty`, or when a beer that it didn't hold may have been
  pumped into it. More of the same beer isn't a refill, unless it's in doubt whether the first of it
  got there.

### Transfers and cycles
- A transfer is beer from the same tanks, with no refill and no break longer than `pause`. Its own
  beer isn't held against it, unless another transfer or a cycle reached the section in between, or
  no beer went through that section for longer than `pause`. A branch that has only been a dead end
  to the beer has until its hold time is up.
- If a flow of beer has an unknown valve, and a `?` on any of its sections or on a beer tank that it
  draws from, it's the last flow to begin in its transfer. Beer that would have continued that
  transfer begins a new one.
- If an unknown valve may have left a tank dry, and a flow draws on it along with another tank's
  beer, that counts as the flow's own unknown valve. A section that needs that tank gets a `?`.
- A flow from several beer tanks, whose pumps only unknown valves join, begins a new transfer.
- A cycle is cleaning flows that share a section, with no beer between them and no break longer than
  `pause`. Once it has come to the last step, flow through a new section starts another. How flows
  are grouped into cycles never affects a verdict on how far a wash got.

### The report
- A chemical that may have been pumped along with beer is flagged.
- If an unwashed section's latest attempt began after a break longer than `pause`, with no beer in
  the section since before it, the report gives that break beside the step that fell short. Only
  flow that could earn credit ends a break.
- After a break in the last step alone, the report gives the time that it had until it flows again.
- A cycle's flow that took no time is left out of the report if its liquids are all in longer flows
  that begin or end then.
- One flush anywhere in the log, even a pre-rinse, takes a section off "Never reached by cleaning".
- There's a warning for a pump that ran without a route or never stopped, a temperature from a
  stopped pump, beer pumped beside an unknown valve, and beer or a chemical sent into a tank that
  held something else. There's none for blending two beers, or for rinse liquid sent into a tank,
  since beer is often pushed out with water. But rinse liquid that may go by a ball into beer gets a
  chemical's warning, once for each flow.

### Refused input
- A log is refused if its time goes backwards, or if it starts a running pump, stops a stopped one,
  connects a connected hose, disconnects a loose one or uses a port that's taken.
- A ball is refused if its tank isn't one or already has a ball, or if a tank, drain, port or ball
  has its name. It takes any number of parts and hoses, as a tank does.

### Passing through a checked tank
- Liquid passes through a tank that's empty, or holds only chemicals that were pumped in, when
  another tank's liquid, with no beer, is pumped to its ball while a running pump draws from it. The
  tank is then neither a source nor a destination.
- If every way through would have to leave by the ball, the tank is a dead end, and so is any pipe
  that has no other route.
- As with a pipe, the liquid also gets into every branch and vessel that's open to that tank, and a
  return that may lead back into the tank is a short circuit. But a return pump draws nothing from
  other tanks by way of it, and beer that joins the return line finds it only a dead end.
- If an unknown valve decides whether liquid passes through, that flow cleans nothing, and dirties
  all that it would either way. So does one whose only supply is a source in doubt.
- Beer that only may be in a tank stops liquid from passing through. But if passing through would
  have left any line worse off, the passage counts as in doubt. A return reading that's too cold
  for the step counts against the supply line either way.
- A chemical that needs rinsing stays in a tank that it passed through, until that's no longer
  unrinsed, and a return pump that runs by itself meanwhile draws it. So if a tank is rinsed in
  bursts, with its return pump running between them, each drain-down of a chemical restarts the
  return line's rinse.
- A return pump that runs on gets no warning if that ends within `pause` after liquid passed through
  the tank that it drains. No unknown valve may decide that it passed, or that the pump drains it.
  One that's started before the supply is warned of.

### Other flows in a checked tank
- If several flows recirculate a tank, only the one whose pump started first flushes it. None does
  while another flow is open to the tank with beer, or a different chemical that needs rinsing.
- Unless it's recirculated, a tank's own liquid changes nothing in it, and the tank is a dead end to
  any other that's open to it. A transfer of its own beer isn't in its history, even if water pushes
  that out. Another tank's beer that may be pumped in is judged, whichever end it goes in by.
- What a `fill` or the layout puts in a tank dirties it, as in a dead end. Neither `fill` nor
  `empty` washes or rinses it. A `fill` with beer is an entry in the history, and leaves the tank
  plain `unwashed`. Other fills add no entry, and don't split a cycle's.
- A chemical that gets out of a tank as it's pumped in goes through running pumps too. It gets into
  another checked tank as into a dead end, and goes no further unless liquid passes through that. A
  tank that the flow only draws on is left alone, and an unknown valve beyond the tank isn't named
  in the route or warned of.
- If that chemical reaches a cleaning flow, that flow rinses nothing meanwhile, but its step still
  counts. The pipes that it flushes are reported in its own cycle, and not as the chemical's dead
  ends, unless beer comes with the chemical. A route is printed again when such dead ends change.
- If a chemical that needs rinsing gets into a tank while beer is going in, or from a tank into a
  line that beer is going through, the rest of that beer is judged again. So is beer that's resumed
  after any `fill` of that tank, and a top-up that's resumed after an `empty`.
- If only unknown valves join the pumps of a flow that meets a checked tank, and it has two beers or
  beer and a chemical that needs rinsing, its first instant is a transfer by itself.

### Topping up
- A top-up that's flagged is worded as any other beer that goes in, with just its own faults.
- Only beer that's certainly there can be topped up: it came by the layout or a `fill`, or it
  certainly went in, however briefly, from a tank that certainly had beer. Beer that follows beer
  that only may have gone in finds the tank `unwashed since` that.
- A flow may have pumped a tank's beer out if it may draw on that tank, and may send liquid to any
  other tank or a drain, however briefly. A pump with no way out hasn't.
- Beer that's already going in then keeps its verdict through a change of route, if it's certain
  that the same beer was going in. Beer that starts or is resumed once the drawing has begun is no
  top-up.
- Beer that goes on arriving after the drawing has stopped can be topped up, however briefly it goes
  on. So a buffer tank whose outlet pump is stopped before its inlet pump still needs its `empty`.
- The second of two beers that go in at once tops up the first. So does a transfer's own beer,
  whenever that's judged again. Both need the first beer not to have been pumped out.
- If one flow goes on unchanged through a `fill` or an `empty`, none of that flow is a top-up.
- Beer that's pumped along with a chemical that needs rinsing is no top-up if any of that beer is in
  doubt, since the chemical may have got there first.
