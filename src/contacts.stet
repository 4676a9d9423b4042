// Lists each section's contacts with liquid, and decides which of them count as cleaning.
import ./flows { Reach, Reached }
import ./wash { Flush }
import ./layout { Layout, PartId }
import ./pieces { Piece }
import ./recipe { Liquid }
import ./replay { Reading, Run }
import ./units { Celsius }

part proofs/contacts

// All or part of a run, as one section saw it. `run` is a position in the replay's list.
pub data Contact {
  section: PartId,
  run: Int,
  reach: Reach,
  from: Moment,
  to: Moment,
  celsius: Celsius? = none,
}

// The liquid that a run cleans a section with, if it does.
fn cleaning_liquid(liquids: [Liquid], reach: Reach) -> read Liquid? {
  if reach is not :through or liquids.size != 1 or liquids[0].kind is :beer { return none }
  liquids[0]
}

// `liquids` is all that may have been in the contact's run.
pub fn Contact.as_flush(self, liquids: [Liquid]) -> Flush? {
  // A dead end, a route in doubt, a mixture and beer all count for nothing.
  claim if result is some(flush) {
    @reach is :through and liquids == [flush.liquid] and flush.liquid.kind is not :beer
  }

  // Any other contact does count, unless it's only the instant between two lines of the log.
  claim if @from < @to and @reach is :through and liquids is [liquid] and liquid.kind is not :beer {
    result is some(flush) and flush.from == @from and flush.to == @to and flush.celsius == @celsius
  }

  if @to <= @from { return none }
  Flush { liquid: try cleaning_liquid(liquids, @reach), from: @from, to: @to, celsius: @celsius }
}

// Returns each part's contacts, in order of time.
pub fn of_parts(layout: Layout, runs: [Run]) -> SideTable<PartId, Timeline> {
  // A section gets all of each run that reached it, and nothing else.
  claim result.items.size == layout.parts.size and every section, timeline in result.items {
    timeline.pieces == pieces.from_runs(runs, runs.size, section)
  }

  var timelines = SideTable<PartId, Timeline>.filled(layout.parts, Timeline {})
  for index, run in runs {
    for at, reached in run.flow.sections {
      invariant timelines.items.size == layout.parts.size
        and every section, timeline in timelines.items {
          knows_cleaner(timeline.pieces, runs)
            and timeline.pieces
              == pieces.from_runs(runs, index, section)
                + pieces.from_run(run, index, run.flow.sections[..at], section)
        }

      timelines[reached.section].add(runs, index, reached)
    }
  }

  timelines
}

// A reading, and the position of the first contact after it.
type Mark { celsius: Celsius, next_contact: Size }

pub type Timeline {
  pub readonly contacts: List<Contact> = [],
  last_reading: Mark? = none,  // It's forgotten when the flush that it measured is broken off.
  pub readonly pieces: ProofOnly<List<Piece>> = proof_only([]),
}
  // There's a contact for each piece, and it's exactly as hot as the readings bear out.
  claim @contacts.size == @pieces.size and every at, contact in @contacts {
    is_contact_for(contact, @pieces[at]) and contact.celsius == pieces.heat(@pieces, at)
  }

  claim @last_reading?.celsius == latest_reading(@pieces)
  claim if @last_reading is some(mark) {
    mark.next_contact <= @pieces.size
      and every at in 0..@pieces.size { is_waiting(@pieces, at) == (at >= mark.next_contact) }
  }

spec fn is_contact_for(contact: Contact, piece: Piece) -> Bool {
  contact.section == piece.section
    and contact.run == piece.run
    and contact.reach == piece.reach
    and contact.from == piece.from
    and contact.to == piece.to
}

spec fn knows_cleaner(all: [Piece], runs: [Run]) -> Bool {
  if all.last() is some(last) {
    0 <= last.run < runs.size and last.cleaner == pieces.cleaner_in(runs[last.run], last.reach)
  }
}

fn Timeline.add(edit self, runs: [Run], index: Int, reached: Reached) {
  proved require 0 <= index < runs.size and knows_cleaner(@pieces, runs)
  claim knows_cleaner(@pieces, runs)
  claim @pieces
    == old @pieces + pieces.first_pieces(
      runs[index],
      index,
      reached,
      pieces.cut_count(runs[index], reached.reach) + 1,
    )

  run = runs[index]
  Reached { section, reach } = reached
  liquid = cleaning_liquid(run.flow.liquids, reach)
  var is_unbroken = liquid is not none
    and @contacts.last() is some(last)
    and last.to == run.from
    and cleaning_liquid(runs[last.run].flow.liquids, last.reach) == liquid
  var from = run.from
  if liquid is not none {
    for n, reading in run.readings {
      invariant @pieces == old @pieces + pieces.first_pieces(run, index, reached, n)
      invariant from == pieces.piece_of(run, index, reached, n).from

      contact = Contact { section, run: index, reach, from, to: reading.at }
      @push(
        contact,
        is_unbroken,
        celsius_in(section, reading),
        proof_only(pieces.piece_of(run, index, reached, n)),
      )
      (from, is_unbroken) = (reading.at, true)
    }
  }

  spec last_piece = pieces.piece_of(run, index, reached, pieces.cut_count(run, reach))
  last_contact = Contact { section, run: index, reach, from, to: run.to }
  @push(last_contact, is_unbroken, none, proof_only(last_piece))
}

// A reading that may be from another line can't just be left out, since it may be a cold one.
fn celsius_in(section: PartId, reading: Reading) -> Celsius? {
  if reading.bypassed.surely.has(section) { return none }
  if reading.bypassed.maybe.has(section) { units.coldest } else { reading.celsius }
}

// Time has a temperature only if there's a reading on each side of it, and it gets the lower one.
// `reading` is the one at the contact's end.
fn Timeline.push(
  edit self,
  contact: Contact,
  is_unbroken: Bool,
  reading: Celsius?,
  piece: ProofOnly<Piece>,
) {
  proved require is_contact_for(contact, piece)
    and contact.celsius is none
    and reading == piece.reading
  proved require is_unbroken == pieces.flows_on(@pieces + [piece], @pieces.size)
  claim @pieces == old @pieces + [piece]

  proof piece_added(@pieces, piece)
  @pieces = proof_only(@pieces + [piece])
  @contacts.push(contact)
  if not is_unbroken { @last_reading = none }
  celsius = reading else return
  if @last_reading is some(mark) {
    for edit measured in @contacts[mark.next_contact..] {
      measured.celsius = min(mark.celsius, celsius)
    }
  }

  @last_reading = Mark { celsius, next_contact: @contacts.size }
}
