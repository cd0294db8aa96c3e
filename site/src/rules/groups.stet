// Sorts specks into groups by "friends of friends": two specks are in the same group exactly when
// a chain of close neighbors leads from one to the other.
import ./neighbors { Bins, are_close }
import ./space { Place }

const unreached = -1

// How the search came to a speck: `from` which neighbor, and in how many `hops` from the start.
pub spec data Link { from: Int, hops: Int }

// A group is known by its founder, the speck that the search for it began with. The links are the
// evidence that each group hangs together. Only the proof has them, so they cost nothing.
pub data Groups { founder_of: List<i32>, links: ProofOnly<List<Link>> }

// A speck is its group's founder, or is close to a fellow member that's fewer hops from the
// founder. If that's so of every speck, following the links leads each one to its founder.
pub spec fn is_linked(groups: Groups, places: [Place], speck: Int) -> Bool {
  link = groups.links[speck]
  link.hops >= 0
    and (groups.founder_of[speck] == speck
      or (0 <= link.from < places.size
        and are_close(places[link.from], places[speck])
        and groups.founder_of[link.from] == groups.founder_of[speck]
        and groups.links[link.from].hops < link.hops))
}

// Every close neighbor of the speck is in its group.
pub spec fn has_its_neighbors(groups: Groups, places: [Place], speck: Int) -> Bool {
  every other in 0..places.size {
    if are_close(places[speck], places[other]) {
      groups.founder_of[other] == groups.founder_of[speck]
    }
  }
}

// The groups that have been found so far are whole, and hang together.
spec fn is_sound(groups: Groups, places: [Place]) -> Bool {
  groups.founder_of.size == places.size
    and groups.links.size == places.size
    and every speck in 0..places.size {
      groups.founder_of[speck] == unreached
        or (0 <= groups.founder_of[speck] < places.size
          and is_linked(groups, places, speck)
          and has_its_neighbors(groups, places, speck))
    }
}

pub fn find(places: [Place]) -> Groups {
  claim result.founder_of.size == places.size and result.links.size == places.size
  claim every speck in 0..places.size { 0 <= result.founder_of[speck] < places.size }
  claim every speck in 0..places.size { has_its_neighbors(result, places, speck) }
  claim every speck in 0..places.size { is_linked(result, places, speck) }

  bins = Bins(places)
  var groups = Groups {
    founder_of: List.filled(places.size, i32(unreached)),
    links: proof_only(places.map(_ => Link { from: 0, hops: 0 })),
  }

  for speck in 0..places.size {
    // Each search finishes its group before the next begins, so no group is ever left half found.
    invariant is_sound(groups, bins.places)
    invariant every earlier in 0..speck { groups.founder_of[earlier] != unreached }

    if groups.founder_of[speck] == unreached { groups.spread_from(speck, bins) }
  }

  groups
}

// Founds a group, and takes in neighbors, and their neighbors, until there are no more.
fn Groups.spread_from(edit self, founder: Size, bins: Bins) {
  spec places = bins.places
  proved require is_sound(self, bins.places)
  proved require founder < bins.places.size and @founder_of[founder] == unreached
  claim is_sound(self, places) and @founder_of[founder] == founder
  claim every speck in 0..places.size {
    (old @founder_of)[speck] == unreached or @founder_of[speck] == (old @founder_of)[speck]
  }

  @founder_of[founder] = i32(founder)
  @links = proof_only(with_link(@links, founder, Link { from: founder, hops: 0 }))
  var waiting: List<Size> = [founder], close = List<Size>()
  while waiting.pop() is some(member) {
    invariant @founder_of.size == places.size and @links.size == places.size
    invariant every speck in waiting { speck < places.size and @founder_of[speck] == founder }
    invariant every speck in 0..places.size {
      @founder_of[speck] == unreached
        or (0 <= @founder_of[speck] < places.size and is_linked(self, places, speck))
    }

    invariant every speck in 0..places.size {
      @founder_of[speck] == unreached
        or waiting.has(speck)
        or has_its_neighbors(self, places, speck)
    }

    bins.find_close(bins.places[member], edit close)
    @take_in(close, member, edit waiting)
  }
}

// Those of a member's neighbors that are in no group yet join its group, and wait for their turn.
fn Groups.take_in(edit self, close: [Size], member: Size, edit waiting: List<Size>) {
  spec before = old self
  proved require @links.size == @founder_of.size
  proved require member < @founder_of.size and @founder_of[member] != unreached
  claim @founder_of.size == before.founder_of.size and @links.size == before.links.size
  claim every speck in old waiting { waiting.has(speck) }
  claim every speck in waiting {
    (old waiting).has(speck)
      or (speck < @founder_of.size and @founder_of[speck] == @founder_of[member])
  }

  claim every speck in close { speck < @founder_of.size and @founder_of[speck] != unreached }
  claim every speck in 0..@founder_of.size {
    (@founder_of[speck] == before.founder_of[speck] and @links[speck] == before.links[speck])
      or (before.founder_of[speck] == unreached
        and close.has(speck)
        and waiting.has(speck)
        and @founder_of[speck] == before.founder_of[member]
        and @links[speck] == Link { from: member, hops: before.links[member].hops + 1 })
  }

  for neighbor in close {
    if @founder_of[neighbor] != unreached { continue }
    spec link = Link { from: member, hops: @links[member].hops + 1 }
    @links = proof_only(with_link(@links, neighbor, link))
    @founder_of[neighbor] = @founder_of[member]
    waiting.push(neighbor)
  }
}

spec fn with_link(links: [Link], speck: Int, link: Link) -> [Link] {
  require 0 <= speck < links.size
  claim result.size == links.size and result[speck] == link
  claim every other in 0..links.size { other == speck or result[other] == links[other] }

  links[..speck] + [link] + links[speck + 1..]
}
