// Takes candidates down a region's tree, to each node of tier 0 that some of them reach.
import ./candidates { Candidate, is_among, lanes }
import ./caps { Openings, RegionCaps, copy_contenders, enters }
import ./targets { Region, ancestor }

// The candidates that reach a node, and their openings in its children. `open` has a bit for each
// child that has some and is yet to be visited.
pub data Arrivals {
  node: Size = 0,
  rivals: List<Candidate> = [],
  openings: Openings = [],
  open: u16 = 0,
}

// `path` has the latest node of each tier.
pub type Descent {
  pub readonly caps: read RegionCaps,
  pub readonly region: read Region,
  pub readonly shirts: Size,
  pub readonly path: List<Arrivals>,
}
  claim @path.size == @caps.tiers.size

// No cap on the way down to this block may rule the candidate out.
pub spec fn must_reach(
  caps: RegionCaps,
  region: Region,
  shirts: Size,
  block: Int,
  rival: Candidate,
) -> Bool {
  block >= 0 and ancestor(block, caps.tiers.size) == 0 and every tier, nodes in caps.tiers {
    child = ancestor(block, tier)
    if nodes.get(child / lanes) is some(own)
        and region.tiers.get(tier) is some(row)
        and row.get(child / lanes) is some(boxes) {
      own.must_admit(boxes, child % lanes, rival, 1.0 / F32(shirts))
    }
  }
}

// The candidate is waiting to go into the child that has this block.
pub spec fn Arrivals.has_waiting(self, tier: Int, block: Int, rival: Candidate) -> Bool {
  child = ancestor(block, tier)
  @node == child / lanes
    and has_bit(@open, child % lanes)
    and enters(@rivals, @openings, child % lanes, rival)
}

pub spec fn is_on_its_way(path: [Arrivals], block: Int, rival: Candidate) -> Bool {
  any tier, here in path { here.has_waiting(tier, block, rival) }
}

pub spec fn is_on_path(path: [Arrivals], rival: Candidate) -> Bool {
  any here in path { is_among(rival, here.rivals) }
}

// `rivals` are those that have an opening in the whole region.
pub fn Descent.new(
  caps: RegionCaps,
  region: Region,
  take rivals: List<Candidate>,
  shirts: Size,
) -> Descent {
  from caps, region
  claim identical(result.caps, caps)
    and identical(result.region, region)
    and result.shirts == shirts
  claim every rival: Candidate {
    if is_on_path(result.path, rival) { is_among(rival, old rivals) }
  }

  claim every block: Int {
    every rival in old rivals {
      if must_reach(caps, region, shirts, block, rival) { is_on_its_way(result.path, block, rival) }
    }
  }

  var path = List.filled(caps.tiers.size, Arrivals {})
  top = path.size - 1
  path[top].rivals = rivals
  path[top].arrive(caps, region, shirts, top, 0)
  Descent { caps, region, shirts, path }
}

fn Arrivals.arrive(
  edit self,
  caps: RegionCaps,
  region: Region,
  shirts: Size,
  tier: Size,
  node: Size,
) {
  claim identical(@rivals, old @rivals)
  claim every block: Int {
    every rival: Candidate {
      if must_reach(caps, region, shirts, block, rival)
          and is_among(rival, @rivals)
          and ancestor(block, tier + 1) == node {
        @has_waiting(tier, block, rival)
      }
    }
  }

  @node = node
  @open =
    caps.tiers[tier][node].find_openings(region.tiers[tier][node], @rivals, shirts, edit @openings)
}

// Goes on to the next node of tier 0, which is then `path[0]`, and returns a bit for each of its
// blocks that some candidate reaches.
pub fn Descent.next(edit self) -> u16? {
  claim identical(@caps, old @caps) and identical(@region, old @region) and @shirts == old @shirts
  claim every rival: Candidate {
    if is_on_path(@path, rival) { is_on_path(old @path, rival) }
  }

  // No candidate is lost on the way to a block that it has to reach.
  claim every block: Int {
    every rival: Candidate {
      if must_reach(@caps, @region, @shirts, block, rival)
          and is_on_its_way(old @path, block, rival) {
        result is some(open)
          and (is_on_its_way(@path, block, rival)
            or Arrivals { ..@path[0], open }.has_waiting(0, block, rival))
      }
    }
  }

  loop {
    invariant every block: Int {
      every rival: Candidate {
        if must_reach(@caps, @region, @shirts, block, rival)
            and is_on_its_way(old @path, block, rival) {
          is_on_its_way(@path, block, rival)
        }
      }
    }

    tier = try @path.find_where(here => here.open != 0)
    if tier == 0 { return replace(edit @path[0].open, 0) }

    step_down(edit @path[tier], edit @path[tier - 1], @caps, @region, @shirts, tier)
  }
}

// Visits the first child that's left.
fn step_down(
  edit here: Arrivals,
  edit below: Arrivals,
  caps: RegionCaps,
  region: Region,
  shirts: Size,
  tier: Size,
) {
  require tier > 0, here.open != 0
  claim identical(here.rivals, old here.rivals)
  claim every rival: Candidate {
    if is_among(rival, below.rivals) { is_among(rival, here.rivals) }
  }

  claim every block: Int {
    every rival: Candidate {
      if must_reach(caps, region, shirts, block, rival)
          and (old here).has_waiting(tier, block, rival) {
        here.has_waiting(tier, block, rival) or below.has_waiting(tier - 1, block, rival)
      }
    }
  }

  child = here.open.trailing_zeros()
  here.open &= here.open - 1
  below.rivals.clear()
  copy_contenders(here.rivals, here.openings, child, edit below.rivals)
  below.arrive(caps, region, shirts, tier - 1, here.node * lanes + child)
}
