// Splits a rig into branches that can't move each other's tips, so that each is solved by itself.
import ./link { Link }
import ./rig { is_tree }
import ./target { Target, are_on_links }

// A joint that can turn, has none above it that can, and has a target beyond it, along with every
// link on the way to its targets.
pub data Branch {
  // The links' indexes in the rig, starting with that joint's.
  members: List<Int> = [],
  // These number each link by its place among the members.
  parents: List<Int?> = [],
  targets: List<Target> = [],
}

// Whether this is a tree of its own, made from a rig that has this many links.
pub spec fn Branch.fits(self, link_count: Int) -> Bool {
  @members.size > 0
    and (every index in @members { 0 <= index < link_count })
    and is_tree(@parents, @members.size)
    and are_on_links(@targets, @members.size)
}

// Whether each member but the first hangs from the same link as it does in the rig.
spec fn Branch.keeps_parents(self, parents: [Int?]) -> Bool {
  @fits(parents.size) and every member, index in @members {
    if @parents[member] is some(above) { parents[index] == @members[above] } else { member == 0 }
  }
}

// Whether the rig's angles put the members in this pose.
pub spec fn Branch.has_pose(self, angles: [F64], pose: [F64]) -> Bool {
  pose.size == @members.size and every member, index in @members {
    0 <= index < angles.size and angles[index] == pose[member]
  }
}

// Returns the members' angles, out of the whole rig's.
pub fn Branch.pose_in(self, angles: [F64]) -> List<F64> {
  proved require @fits(angles.size)

  @members.map(index => angles[index])
}

// No link is a member twice.
pub spec fn are_separate(branches: [Branch]) -> Bool {
  every a, first in branches {
    every b, second in branches {
      every i, index in first.members {
        every j, other in second.members {
          if index == other { a == b and i == j }
        }
      }
    }
  }
}

// Which branch a link is in, and which member of it.
data Place { branch: Int, member: Int }

spec fn are_places_in(places: [Place?], branches: [Branch]) -> Bool {
  every index, each in places {
    if each is some(place) {
      0 <= place.branch < branches.size
        and 0 <= place.member < branches[place.branch].members.size
        and branches[place.branch].members[place.member] == index
    }
  }
}

spec fn are_all_placed(branches: [Branch], places: [Place?], link_count: Int) -> Bool {
  every at, branch in branches {
    every member, index in branch.members {
      index < link_count
        and places.get(index) is some(some(place))
        and place.branch == at
        and place.member == member
    }
  }
}

// Leaves out links that lead to no target, and targets that no joint can move toward.
pub fn split(links: [Link], parents: [Int?], targets: [Target]) -> List<Branch> {
  proved require is_tree(parents, links.size) and are_on_links(targets, links.size)
  claim every branch in result { branch.fits(links.size) }
  claim every branch in result { branch.keeps_parents(parents) }
  claim are_separate(result)

  // A joint that can turn is solved for just if that could move a tip that has a target.
  claim every index, link in links {
    if link.can_turn() {
      (any branch in result { branch.members.has(index) })
        == has_target_beyond(parents, targets, index)
    }
  }

  is_needed = leads_to_target(parents, targets)
  var branches = List<Branch>(), places = List<Place?>.filled(links.size, none)
  for index, link in links {
    invariant places.size == links.size and are_places_in(places, branches)
    invariant are_all_placed(branches, places, index)
    invariant every at, each in places {
      if each is none {
        at >= index or not (is_needed[at] and links[at].can_turn())
      } else {
        is_needed[at]
      }
    }

    above = if parents[index] is some(parent) { places[parent] } else { none }
    if not is_needed[index] or (above is none and not link.can_turn()) { continue }

    branch = above?.branch else branches.size
    if above is none { branches.push(Branch {}) }
    places[index] = Place { branch, member: branches[branch].members.size }
    branches[branch].members.push(index)
    branches[branch].parents.push(above?.member)
  }

  for target in targets {
    invariant places.size == links.size and are_places_in(places, branches)

    place = places[target.link] else continue
    branches[place.branch].targets.push(Target { ..target, link: place.member })
  }

  branches
}

// Says of each link whether there's a target on it or beyond it.
pub fn leads_to_target(parents: [Int?], targets: [Target]) -> List<Bool> {
  proved require is_tree(parents, parents.size) and are_on_links(targets, parents.size)
  claim result.size == parents.size
  claim every index, does_lead in result { does_lead == has_target_beyond(parents, targets, index) }

  var leads = List.filled(parents.size, false)
  for target in targets { leads[target.link] = true }
  for index, parent in reverse parents {
    // The links that are done have their answer, and the others have heard from those that are
    // done.
    invariant every link in index..parents.size {
      leads[link] == has_target_beyond(parents, targets, link)
    }

    invariant every link in 0..index {
      leads[link]
        == ((any target in targets { target.link == link }) or any child in index..parents.size {
          parents[child] == link and has_target_beyond(parents, targets, child)
        })
    }

    if leads[index] and parent is some(above) { leads[above] = true }
  }

  leads
}

pub spec fn has_target_beyond(parents: [Int?], targets: [Target], link: Int) -> Bool {
  decreases max(parents.size - link, 0)

  (any target in targets { target.link == link }) or any child, parent in parents {
    child > link and parent == link and has_target_beyond(parents, targets, child)
  }
}
