# Notes

## Open questions about the spec
- **Does a dead-end branch get dirty from flow past its mouth?** The spec only says that it gets no
  credit. We chose the safe side: beer or a chemical gets into every branch that's open to it, and
  only flow through the branch gets it out.
- **Is "left standing too long" about a clean pipe or a dirty one?** We took it as the time from the
  end of a wash to the next beer. A dirty pipe is flagged however briefly it stood.
- **May a second beer follow the first without a wash?** We say no: it's flagged as unwashed.
- **Does a split flow wash both legs?** We say yes, if each leg has a way in and another way out.
  The log has no flow rates, so a leg that took only a trickle can't be told from the others.
- **Can liquid move without a pump?** We say no, since the log has only pump runs. A transfer by
  gravity or gas pressure has to be laid out and logged as if it had a pump.
- **Does wash liquid carry dirt from one section into the next?** We say no. Each section is judged
  by the liquids that were pumped to it.

## Rules that must always hold
1. A pipe is never called washed unless every step of the recipe flowed through it, in order, for
   long enough and hot enough, since beer was last in it.
2. A dead-end branch gets no credit from flow past its mouth.
3. An unknown valve never helps: a pipe that's called clean would be clean whichever way that valve
   really stood.
4. Beer sent through a pipe that was unwashed, unrinsed or left standing too long is always flagged.
5. A pipe that was properly washed and rinsed, and used in time, is not flagged.
6. A line that can't be understood is never skipped. The command names it, and gives no verdict.
