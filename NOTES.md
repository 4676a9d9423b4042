# Notes

## Open questions about the spec
- Can beer be topped up if it goes on arriving after some was pumped out? For now it can, as after
  an `empty`, however briefly it goes on. So a buffer tank whose outlet pump is stopped before its
  inlet pump still needs its `empty` line.

## Rules that must always hold
1. A pipe is never called washed unless every step of the recipe flowed through it, in order, for
   long enough and hot enough, since beer was last in it.
2. A dead-end branch gets no credit from flow past its mouth.
3. An unknown valve never helps: a pipe or a tank that's called clean would be clean whichever way
   that valve really stood. If beer would be flagged in a section for some way that the valve stood,
   it's flagged there.
4. Beer sent through a pipe that was unwashed, unrinsed or left standing too long is always flagged.
5. A pipe that the log shows was properly washed and rinsed, and used in time, is not flagged.
6. A line that can't be understood is never skipped. The command names it, and gives no verdict.
7. A chemical that needs rinsing is never forgotten by a tank until the log fills or empties it, or
   it's rinsed out of a checked tank that holds only chemicals that were pumped in.
8. A wash by the book is always accepted.
9. A tank is called washed only if every step went in by its ball and out by another end, while the
   tank was being drained, since beer was last in it.
10. Beer that goes into an unclean checked tank is always flagged, or warned of if it came by a
    `fill`. For a top-up, the beer that's there and its time there don't make the tank unclean.
11. Topping up never changes the verdict on a pipe, a hose or a pump.
12. The rules for checked tanks change no answer for a layout with no ball.
13. Repeating a valve's position in mid-log never adds a transfer or a flag.

## Other rules
- Only pipes, hoses, pumps and tanks with a ball are checked, and not other tanks or valve bodies. A
  route ends at a tank unless liquid passes through it, so to wash pipes with liquid from a beer
  tank, log a `fill` with that liquid first.
- Liquid moves only when a pump runs. A transfer by gravity or gas pressure has to be laid out and
  logged as if it had a pump, or it isn't seen.
- Every section starts the log unwashed. A second beer that follows the first with no wash is
  flagged as unwashed.
- Beer or a chemical gets into every branch that's open to it, even a dead end, and only flow
  through the branch gets it out.
- A split flow washes both legs, if each has a way in and another way out, however little it took.
- Wash liquid carries no dirt from one section into the next. Each section is judged by the liquids
  that were pumped to it.
- A step's time adds up across breaks and other liquids. A break longer than `pause` abandons the
  wash for that section.
- If an unwashed section's latest attempt began after such a break, with no beer in the section
  since before it, the report gives that break beside the step that fell short. Only flow that could
  earn credit ends a break.
- Neither a step nor a whole wash has an upper limit. The last step may come long after the rest, if
  other cleaning liquids kept flowing with no break longer than `pause`.
- When more than `pause` passes with no flow that suits the last step, that step's time starts over,
  even if other liquids flowed meanwhile. Until it flows again, the report gives the time it had.
- A flow that begins and ends at the same logged time can dirty a section, but never cleans it.
- The hold time runs from the end of the last step until beer first goes through. If that's in
  doubt, it runs until the latest time that the beer could have. It's only for washed sections: a
  dirty one is flagged however briefly it stood.
- More of the last step moves a wash's end. If the step's time has started over, it does so only
  once the step has had its whole time again. Until then the earlier wash stands, with its own end.
- A later chemical doesn't undo a no-rinse sanitizer. Caustic and a rinse after the sanitizer leave
  the section clean until its hold time is up.
- Two readings may be any time apart. Two hot ones a day apart, in one unbroken flow, make the whole
  day hot.
- If an unknown valve or a source in doubt decides whether a reading is from a section's line, the
  time on each side of that reading isn't hot for the section.
- One rinse counts for every chemical that's in a section. The report names only the one that needs
  the most rinsing.
- Beer that may have gone through an unclean section is flagged, and so is a chemical that may have
  been pumped along with beer.
- A section that's only a dead end to the beer is flagged if it's unrinsed as the beer arrives, but
  not if it's only unwashed or past its hold time.
- Pumps whose pipes may be joined make one flow, which carries all that any of them may draw. If
  that's more than one liquid, nothing gets credit. Meeting in a tank, a ball or a drain doesn't
  join them, unless liquid passes through that tank.
- A flow gets no credit if a pump's outlet may lead back to its intake other than by a tank that's a
  source, or if one of its pumps isn't known to have both a source and a way out.
- Beer that may have been pumped into a tank is in it until the next `fill` or `empty`. So is a
  chemical, except that a no-rinse one leaves an empty tank empty. Rinse liquid changes nothing,
  unless it passes through.
- A tank that was empty when a chemical went in is a source in doubt (`BBT?`), until a `fill`, until
  it's empty again, or until beer may have gone in. It dirties pipes, and cleans none.
- A transfer is beer from the same tanks, with no refill and no break longer than `pause`. Its own
  beer isn't held against it, unless another transfer or a cycle reached the section in between, or
  no beer went through that section for longer than `pause`. That holds even if the transfer goes on
  elsewhere. A branch that has only been a dead end to the beer has until its hold time is up.
- If a flow of beer has an unknown valve, and a `?` on any of its sections or on a beer tank that it
  draws from, it's the last flow to begin in its transfer. Beer that would have continued that
  transfer begins a new one.
- A flow from several beer tanks, whose pumps only unknown valves join, begins a new transfer.
- If an unknown valve may have left a tank dry, and a flow draws on it along with another tank's
  beer, that counts as the flow's own unknown valve. A section that needs that tank gets a `?`.
- A tank is refilled by a `fill` or an `empty`, or when a beer that it didn't hold may have been
  pumped into it. More of the same beer isn't a refill, unless it's in doubt whether the first of it
  got there.
- A cycle is cleaning flows that share a section, with no beer between them and no break longer than
  `pause`. Once it has come to the last step, flow through a new section starts another. How flows
  are grouped into cycles never affects a verdict on how far a wash got.
- A cycle's flow that took no time is left out of the report if its liquids are all in longer flows
  that begin or end then.
- One flush anywhere in the log, even a pre-rinse, takes a section off "Never reached by cleaning".
- There's a warning for a pump that ran without a route or never stopped, a temperature from a
  stopped pump, beer pumped beside an unknown valve, and beer or a chemical sent into a tank that
  held something else. There's none for blending two beers, or for rinse liquid sent into a tank,
  since beer is often pushed out with water. A diluted caustic tank still washes. But rinse liquid
  that may go by a ball into beer gets a chemical's warning, once for each flow.
- A log is refused if its time goes backwards, or if it starts a running pump, stops a stopped one,
  connects a connected hose, disconnects a loose one or uses a port that's taken.

### Checked tanks
- A ball is refused if its tank isn't one or already has a ball, or if a tank, drain, port or ball
  has its name. It takes any number of parts and hoses, as a tank does.
- Liquid passes through a tank that's empty, or holds only chemicals that were pumped in, when
  another tank's liquid, with no beer, is pumped to its ball while a running pump draws from it. The
  tank is then like a pipe in the route, and neither a source nor a destination.
- No route leaves a tank by its ball. If every way through would have to, the tank is a dead end,
  and so is any pipe that has no other route.
- As with a pipe, the liquid also gets into every branch and vessel that's open to that tank, and a
  return that may lead back into the tank is a short circuit. But a return pump draws nothing from
  other tanks by way of it, and beer that joins the return line finds it only a dead end.
- If an unknown valve decides whether liquid passes through, that flow cleans nothing, and dirties
  all that it would either way. So does one whose only supply is a source in doubt.
- Beer that only may be in a tank stops liquid from passing through. But if passing through would
  have left any line worse off, the passage counts as in doubt. A return reading that's too cold
  for the step counts against the supply line either way.
- A tank that was filled with a cleaning liquid is flushed by a flow that draws on it and pumps that
  liquid back to its ball. If several do, only the one whose pump started first counts. None does
  while another flow is open to the tank with beer, or a different chemical that needs rinsing.
- Otherwise a tank's own liquid changes nothing, and it's a dead end to any other that's open to it.
  A transfer of its own beer isn't in its history, even if water pushes that out.
- A chemical that needs rinsing stays in a tank even if it passed through. A tank that holds only
  chemicals that were pumped in is empty again once it's no longer unrinsed.
- A chemical that gets out of a tank as it's pumped in reaches all that's joined to that tank,
  through running pumps too. It gets into another checked tank as into a dead end, and goes no
  further unless liquid passes through that. A tank that the flow only draws on is left alone, and
  an unknown valve beyond the tank isn't named in the route or warned of.
- If that chemical reaches a cleaning flow, that flow rinses nothing meanwhile, but its step still
  counts. The pipes that it flushes are reported in its own cycle, and not as the chemical's dead
  ends, unless beer comes with the chemical. A route is printed again when such dead ends change.
- What a `fill` or the layout puts in a tank dirties it, as in a dead end. Neither `fill` nor
  `empty` washes or rinses it.
- Another tank's beer that may be pumped in, by any end, is judged as beer through a pipe is, unless
  it tops the tank up.
- If a chemical that needs rinsing gets into a tank while beer is going in, or from a tank into a
  line that beer is going through, the rest of that beer is judged again. So is beer that's resumed
  after any `fill` of that tank.
- If only unknown valves join the pumps of a flow that meets a checked tank, and it has two beers or
  beer and a chemical that needs rinsing, its first instant is a transfer by itself.
- A `fill` with beer is an entry in the history, and leaves the tank plain `unwashed`. It's a
  warning if the tank wasn't clean. Other fills add no entry, and don't split a cycle's.
- A pump gets no warning for having nothing to draw, if that ends within `pause` after liquid passed
  through the tank that it drains. No unknown valve may decide that it passed, or that the pump
  drains it. One that's started before the supply is warned of.

### Topping up
- A top-up finds the tank as washed as the first beer found it, with the hold time stopped then, and
  with any chemical that's in it now. If that isn't clean, it's flagged and worded as any other beer
  that goes in, with just those faults.
- Only beer that's certainly there can be topped up: it came by the layout or a `fill`, or it
  certainly went in, however briefly, from a tank that certainly had beer. Beer that follows beer
  that only may have gone in finds the tank `unwashed since` that.
- A flow may have pumped a tank's beer out if it may draw on that tank, and may send liquid to any
  other tank or a drain, however briefly. A pump with no way out hasn't.
- Beer that's already going in keeps its verdict through a change of route, if it's certain that the
  same beer was going in. Beer that starts or is resumed once the drawing has begun is no top-up.
- The second of two beers that go in at once tops up the first. So does a transfer's own beer,
  whenever that's judged again. Both need the first beer not to have been pumped out.
- If a top-up's transfer is resumed after an `empty`, the rest of its beer is judged again. If one
  flow goes on unchanged through a `fill` or an `empty`, none of that flow is a top-up.
- Beer that's pumped along with a chemical that needs rinsing is no top-up if any of that beer is in
  doubt, since the chemical may have got there first.
