# Notes

## Open questions about the spec
In the first two, beer can be at risk while nothing is flagged.
- **Should water pumped into a tank of beer or caustic get a warning?** We say no, since beer is
  often pushed out with water. So an hour of rinse water into a full beer tank is all clear, and a
  diluted caustic tank still washes. Nor is there a warning when two beers are blended.
- **Does a later chemical undo a no-rinse sanitizer?** We say no. Caustic and a rinse after the
  sanitizer leave the section clean until its hold time is up.
- **How long may a transfer's own beer stand in a section?** We say `pause`, even if the transfer
  goes on elsewhere, so going back to top up a tank an hour later may be flagged. `hold` would be
  looser. A branch that has only been a dead end to the beer has until its hold time is up.
- **How far apart may two readings be?** There's no limit: two hot readings a day apart, in one
  unbroken flow, make the whole day hot.
- **Is a branch "never reached" if it only ever got the pre-rinse?** We say no: one flush anywhere
  in the log takes it off that list. Its history still says that it's unwashed.
- **Does a dead-end branch get dirty from flow past its mouth?** The spec only says that it gets no
  credit. We chose the safe side: beer or a chemical gets into every branch that's open to it, and
  only flow through the branch gets it out.
- **Is "left standing too long" about a clean pipe or a dirty one?** We took it as the time from the
  end of a wash to the next beer. A dirty pipe is flagged however briefly it stood.
- **May a second beer follow the first without a wash?** We say no: it's flagged as unwashed.
- **Does a split flow wash both legs?** We say yes, if each leg has a way in and another way out.
  The log has no flow rates, so a leg that took only a trickle can't be told from the others.
- **Can liquid move without a pump?** We say no, since the log has only pump runs. A transfer by
  gravity or gas pressure has to be laid out and logged as if it had a pump, or it isn't seen.
- **Are tanks and valve bodies checked too?** No, only pipes, hoses and pumps. A route ends at a
  tank, so to pump cleaning liquid out of a beer tank, log a `fill` with that liquid first.
- **Does wash liquid carry dirt from one section into the next?** We say no. Each section is judged
  by the liquids that were pumped to it.
- **May a wash's last step come long after the rest?** We say yes, if other cleaning liquids kept
  flowing with no break longer than `pause`. So a whole final rinse after hours of cold caustic
  restarts the hold time. A step has no upper limit, and the recipe has no limit on a whole wash.

## Rules that must always hold
1. A pipe is never called washed unless every step of the recipe flowed through it, in order, for
   long enough and hot enough, since beer was last in it.
2. A dead-end branch gets no credit from flow past its mouth.
3. An unknown valve never helps: a pipe that's called clean would be clean whichever way that valve
   really stood. If beer would be flagged in a section for some way that the valve stood, it's
   flagged there.
4. Beer sent through a pipe that was unwashed, unrinsed or left standing too long is always flagged.
5. A pipe that was properly washed and rinsed, and used in time, is not flagged.
6. A line that can't be understood is never skipped. The command names it, and gives no verdict.
7. A chemical that needs rinsing is never forgotten by a tank until the log fills or empties it.
8. A wash by the book is always accepted.

## Other rules
- Every section starts the log unwashed.
- A step's time adds up across breaks and other liquids. A break longer than `pause` abandons the
  wash for that section.
- If an unwashed section's latest attempt began after such a break, with no beer in the section
  since before it, the report gives that break beside the step that fell short. Only flow that could
  earn credit ends a break.
- When more than `pause` passes with no flow that suits the last step, that step's time starts over,
  even if other liquids flowed meanwhile. Until it flows again, the report gives the time it had.
- A flow that begins and ends at the same logged time can dirty a section, but never cleans it.
- The hold time runs from the end of the last step until beer first goes through. If that's in
  doubt, it runs until the latest time that the beer could have.
- More of the last step moves a wash's end. If the step's time has started over, it does so only
  once the step has had its whole time again. Until then the earlier wash stands, with its own end.
- If an unknown valve or a source in doubt decides whether a reading is from a section's line, the
  time on each side of that reading isn't hot for the section.
- One rinse counts for every chemical that's in a section. The report names only the one that needs
  the most rinsing.
- Beer that may have gone through an unclean section is flagged, and so is a chemical that may have
  been pumped along with beer.
- A section that's only a dead end to the beer is flagged if it's unrinsed as the beer arrives, but
  not if it's only unwashed or past its hold time.
- Pumps whose pipes may be joined make one flow, which carries all that any of them may draw. If
  that's more than one liquid, nothing gets credit. Meeting in a tank or a drain doesn't join them.
- A flow gets no credit if a pump's outlet may lead back to its intake without passing through a
  tank, or if one of its pumps isn't known to have both a source and a way out.
- Beer that may have been pumped into a tank is in it until the next `fill` or `empty`. So is a
  chemical, except that a no-rinse one leaves an empty tank empty. Rinse liquid changes nothing.
- A tank that was empty when a chemical went in is a source in doubt (`BBT?`), until a `fill` or
  until beer may have gone in. It dirties pipes, and cleans none.
- A transfer is beer from the same tanks, with no refill and no break longer than `pause`. Its own
  beer isn't held against it, unless another transfer or a cycle reached the section in between, or
  no beer went through that section for longer than `pause`.
- If a flow of beer has an unknown valve, and a `?` on any of its sections or on a beer tank that it
  draws from, it's the last flow to begin in its transfer. Beer that would have continued that
  transfer begins a new one.
- A flow from several beer tanks, whose pumps only unknown valves join, begins a new transfer.
- If an unknown valve may have left a tank dry, and a flow draws on it along with another tank's
  beer, that counts as the flow's own unknown valve. A section that needs that tank gets a `?`.
- A tank is refilled by a `fill` or an `empty`, or when a beer that it didn't hold may have been
  pumped into it. More of the same beer isn't a refill, unless it's in doubt whether the first of it
  got there.
- A cycle is cleaning flows that share a section, with no beer between them and no break longer than
  `pause`. Once it has come to the last step, flow through a new section starts another. How flows
  are grouped into cycles never affects a verdict on how far a wash got.
- A cycle's flow that took no time is left out of the report if its liquids are all in longer flows
  that begin or end then.
- There's a warning for a pump that ran without a route or never stopped, a temperature from a
  stopped pump, beer pumped beside an unknown valve, and beer or a chemical sent into a tank that
  held something else.
- A log is refused if its time goes backwards, or if it starts a running pump, stops a stopped one,
  connects a connected hose, disconnects a loose one or uses a port that's taken.
