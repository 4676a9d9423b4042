// Lists each section's contacts with liquid, and decides which of them count as cleaning.
import ./flows { Reach }
import ./wash { Flush }
import ./layout { Layout, PartId }
import ./recipe { Liquid }
import ./replay { Run }
import ./units { Celsius }

// All or part of a run, as one section saw it. `run` is a position in the replay's list.
pub data Contact { run: Int, reach: Reach, from: Moment, to: Moment, celsius: Celsius? = none }

// The liquid that a run cleans a section with, if it does.
fn cleaning_liquid(liquids: [Liquid], reach: Reach) -> read Liquid? {
  if reach is not :through or liquids.size != 1 or liquids[0].kind is :beer { return none }
  liquids[0]
}

// `liquids` is all that may have been in the contact's run.
pub fn Contact.as_flush(self, liquids: [Liquid]) -> Flush? {
  // A dead end, a route in doubt, a mixture and beer all count for nothing.
  claim if result is some(flush) {
    @reach is :through and liquids == [flush.liquid] and flush.liquid.kind is not :beer
  }

  // Any other contact does count.
  claim if @reach is :through and liquids is [liquid] and liquid.kind is not :beer {
    result is some(flush) and flush.from == @from and flush.to == @to and flush.celsius == @celsius
  }

  Flush { liquid: try cleaning_liquid(liquids, @reach), from: @from, to: @to, celsius: @celsius }
}

// Returns each part's contacts, in order of time.
pub fn of_parts(layout: Layout, runs: [Run]) -> SideTable<PartId, Timeline> {
  var timelines = SideTable<PartId, Timeline>.filled(layout.parts, Timeline {})
  for index, run in runs {
    for reached in run.flow.sections { timelines[reached.section].add(runs, index, reached.reach) }
  }

  timelines
}

// A reading, and the position of the first contact after it.
type Mark { celsius: Celsius, next_contact: Size }

pub type Timeline {
  pub readonly contacts: List<Contact> = [],
  last_reading: Mark? = none,  // It's forgotten when the flush that it measured is broken off.
}

fn Timeline.add(edit self, runs: [Run], index: Int, reach: Reach) {
  run = runs[index]
  liquid = cleaning_liquid(run.flow.liquids, reach)
  is_unbroken = @contacts.last() is some(last)
    and last.to == run.from
    and cleaning_liquid(runs[last.run].flow.liquids, last.reach) == liquid
  if not is_unbroken { @last_reading = none }

  var from = run.from
  if liquid is not none {
    for reading in run.readings {
      @contacts.push(Contact { run: index, reach, from, to: reading.at })
      @measure(reading.celsius)
      from = reading.at
    }
  }

  @contacts.push(Contact { run: index, reach, from, to: run.to })
}

// Time has a temperature only if there's a reading on each side of it, and it gets the lower one.
fn Timeline.measure(edit self, celsius: Celsius) {
  if @last_reading is some(mark) {
    for edit contact in @contacts[mark.next_contact..] {
      contact.celsius = min(mark.celsius, celsius)
    }
  }

  @last_reading = Mark { celsius, next_contact: @contacts.size }
}
