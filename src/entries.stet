// The list of holders that every report works from.
import ./season { Allocation, Fishery, Group, GroupAllocation, Holder, Opening }

// One holder, beside what they and their group were allocated.
pub data Entry {
  holder: read Holder,
  allocation: read Allocation,
  group: read Group,
  group_allocation: read GroupAllocation,
}

spec fn holder_count(groups: [Group]) -> Int { groups.sum(group => group.holders.size) }

// From `start` on, `entries` has the group's holders, each beside their allocation.
spec fn lists_holders(
  entries: [Entry],
  start: Int,
  group: Group,
  allocated: GroupAllocation,
) -> Bool {
  count = group.holders.size
  0 <= start
    and start + count <= entries.size
    and count <= allocated.holders.size
    and every at in start..start + count {
      entries[at].holder == group.holders[at - start]
        and entries[at].allocation == allocated.holders[at - start]
        and entries[at].group == group
        and entries[at].group_allocation == allocated
    }
}

// `opening` has to be the fishery's.
pub fn list_entries(fishery: Fishery, opening: Opening) -> List<Entry> {
  // Every holder is listed once, in order, with their own group and allocation.
  claim result.size == holder_count(fishery.groups)
  claim opening.groups.size >= fishery.groups.size and every g, group in fishery.groups {
    lists_holders(result, holder_count(fishery.groups[..g]), group, opening.groups[g])
  }

  var entries = List<Entry>()
  for g, group in fishery.groups {
    invariant entries.size == holder_count(fishery.groups[..g]) and g <= opening.groups.size
    invariant every done in 0..g {
      lists_holders(
        entries,
        holder_count(fishery.groups[..done]),
        fishery.groups[done],
        opening.groups[done],
      )
    }

    group_allocation = opening.groups[g]
    for h, holder in group.holders {
      entries.push(Entry {
        holder,
        allocation: group_allocation.holders[h],
        group,
        group_allocation,
      })
    }
  }

  entries
}
