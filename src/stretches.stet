// Cuts a section's contacts into stretches, each of which gets one verdict.
import ./accounts
import ./contacts { Contact }
import ./operations { Grouping }
import ./past
import ./recipe { Recipe }
import ./replay { Run }

pub data Stretch {
  contacts: List<Contact> = [],
  is_top_up: Bool = false,  // Beer went in, or may have, and all of it on top of other beer.
}

// Cuts a section's contacts wherever one operation gives way to another. A transfer may go on
// elsewhere while its beer stands here, so they're also cut where that comes back after a break,
// and where it stops being a top-up.
pub fn stretches_of(
  recipe: Recipe,
  runs: [Run],
  grouping: Grouping,
  met: [Contact],
) -> List<Stretch> {
  claim result.flat_map(stretch => stretch.contacts) == met
    and accounts.are_stretches(result, recipe, runs, grouping)
  claim every stretch in result { stretch.is_top_up == past.is_top_up(runs, stretch.contacts) }

  var done = List<Stretch>(), current = Stretch {}
  var last_flow: Moment? = none
  for contact in met {
    invariant last_flow == past.last_flow(current.contacts)
    invariant (last_flow is none)
      == (every earlier in current.contacts { earlier.reach is :dead_end })
    invariant current.is_top_up == past.is_top_up(runs, current.contacts)
    invariant if current.contacts.size == 0 {
      done.size == 0
    } else {
      accounts.are_stretches(done + [current], recipe, runs, grouping)
    }

    is_flow = contact.reach is not :dead_end
    is_late = is_flow
      and last_flow is some(end)
      and contact.from - end > recipe.pause
      and runs[contact.run].flow.liquids.any(liquid => liquid.kind is :beer)
    ends_top_up = current.is_top_up and is_flow and not tops_up(runs, contact)
    if current.contacts.first() is some(first)
        and (is_late
          or ends_top_up
          or grouping.operation_of.get(contact.run) != grouping.operation_of.get(first.run)) {
      done.push(replace(edit current, Stretch {}))
      last_flow = none
    }

    current.contacts.push(contact)
    if is_flow {
      if last_flow is none { current.is_top_up = tops_up(runs, contact) }
      last_flow = contact.to
    }
  }

  if not current.contacts.is_empty() { done.push(current) }
  done
}

fn tops_up(runs: [Run], contact: Contact) -> Bool {
  runs[contact.run].tops_up.any(tank => tank.section == contact.section)
}
