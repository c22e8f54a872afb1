// Splits a rig into branches that can't move each other's tips, so that each is solved by itself.
import ./link { Link }
import ./target { Target }

// A joint that can turn, has none above it that can, and has a target beyond it, along with every
// link on the way to its targets.
pub data Branch {
  // The links' indexes in the rig, starting with that joint's.
  members: List<Int> = [],
  // These number each link by its place among the members.
  parents: List<Int?> = [],
  targets: List<Target> = [],
}

// Which branch a link is in, and which member of it.
data Place { branch: Int, member: Int }

// Leaves out links that lead to no target, and targets that no joint can move toward.
pub fn split(links: [Link], parents: [Int?], targets: [Target]) -> List<Branch> {
  is_needed = leads_to_target(parents, targets)
  var branches = List<Branch>(), places = List<Place?>.filled(links.size, none)
  for index, link in links {
    above = if parents[index] is some(parent) { places[parent] } else { none }
    if not is_needed[index] or (above is none and not link.can_turn()) { continue }

    branch = above?.branch else branches.size
    if above is none { branches.push(Branch {}) }
    places[index] = Place { branch, member: branches[branch].members.size }
    branches[branch].members.push(index)
    branches[branch].parents.push(above?.member)
  }

  for target in targets {
    place = places[target.link] else continue
    branches[place.branch].targets.push(Target { link: place.member, at: target.at })
  }

  branches
}

// Says of each link whether there's a target on it or beyond it.
fn leads_to_target(parents: [Int?], targets: [Target]) -> List<Bool> {
  var leads = List.filled(parents.size, false)
  for target in targets { leads[target.link] = true }
  for index, parent in reverse parents {
    if leads[index] and parent is some(above) { leads[above] = true }
  }

  leads
}
