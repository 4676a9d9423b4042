// Cuts a section's contacts into stretches, each of which gets one verdict.
import ./accounts
import ./contacts { Contact }
import ./operations { Grouping }
import ./past
import ./recipe { Recipe }
import ./replay { Run }

// Cuts a section's contacts wherever one operation gives way to another. A transfer may go on
// elsewhere while its beer stands here, so they're also cut where that comes back after a break,
// and where it stops being a top-up.
pub fn stretches_of(
  recipe: Recipe,
  runs: [Run],
  grouping: Grouping,
  met: [Contact],
) -> List<List<Contact>> {
  claim result.flat_map(stretch => stretch) == met
    and accounts.are_stretches(result, recipe, runs, grouping)

  var done = List<List<Contact>>(), current = List<Contact>()
  var last_flow: Moment? = none, is_top_up = false
  for contact in met {
    invariant last_flow == past.last_flow(current)
    invariant (last_flow is none) == (every earlier in current { earlier.reach is :dead_end })
    invariant is_top_up == past.is_top_up(runs, current)
    invariant if current.size == 0 {
      done.size == 0
    } else {
      accounts.are_stretches(done + [current], recipe, runs, grouping)
    }

    is_flow = contact.reach is not :dead_end
    is_late = is_flow
      and last_flow is some(end)
      and contact.from - end > recipe.pause
      and runs[contact.run].flow.liquids.any(liquid => liquid.kind is :beer)
    ends_top_up = is_top_up and is_flow and not tops_up(runs, contact)
    if current.first() is some(first)
        and (is_late
          or ends_top_up
          or grouping.operation_of.get(contact.run) != grouping.operation_of.get(first.run)) {
      done.push(replace(edit current, []))
      (last_flow, is_top_up) = (none, false)
    }

    current.push(contact)
    if is_flow {
      if last_flow is none { is_top_up = tops_up(runs, contact) }
      last_flow = contact.to
    }
  }

  if not current.is_empty() { done.push(current) }
  done
}

pub fn tops_up(runs: [Run], contact: Contact) -> Bool {
  runs[contact.run].tops_up.any(tank => tank.section == contact.section)
}
