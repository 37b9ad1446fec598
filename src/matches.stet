// Each target's nearest candidate so far. The answers are those of comparing every color with every
// candidate, but the caps leave a block of colors only a handful to look at.
part proofs/matches

import masks
import parallel
import ./candidates { Candidate, is_among, lanes }
import ./caps {
  Caps, Contenders, Openings, RegionCaps, Scores, each_child, enters, is_contender, is_open,
}
import ./descent { Arrivals, Descent, is_on_its_way, is_on_path, must_reach }
import ./fixed
import ./sieve { Side, Sieve }
import ./targets { Block, Boxes, Place, Region, Targets }

// A match's label, with the `tied` bit if another candidate is just as near.
type Winners = [u32; lanes]

const tied: u32 = 1 << 31

inline fn label_of(winner: u32) -> u32 { winner & ~tied }

// The matches in one region, with a row for each block.
data Patch { scores: List<Scores>, winners: List<Winners>, caps: RegionCaps }

pub type Matches { targets: Frozen<Targets>, shirts: Size, patches: List<Patch> }
  claim are_capped(@patches, @targets, @shirts)
  claim every patch in @patches { patch.winners.size == patch.scores.size }

spec fn Patch.is_capped(self, region: Region, shirts: Size) -> Bool {
  @caps.covers(region.blocks, @scores, 1.0 / F32(shirts))
}

spec fn are_capped(patches: [Patch], targets: Targets, shirts: Size) -> Bool {
  patches.size == targets.regions.size
    and every i, patch in patches { patch.is_capped(targets.regions[i], shirts) }
}

// `seed` gives each color a score that's just above that of some candidate, so that the caps have
// something to go on. Those candidates still have to be added.
inline fn Matches.seeded(
  targets: Frozen<Targets>,
  shirts: Size,
  seed: pure fn(Size) -> List<Scores>,
) -> Matches {
  patches = parallel.filled_by(targets.regions.size, i => {
    scores = seed(i)
    caps = RegionCaps.fit(targets.regions[i], scores, shirts)
    Patch { winners: List.filled(scores.size, [0; lanes]), scores, caps }
  })

  Matches { targets, shirts, patches }
}

simd fn seed_scores(blocks: [Block], seeds: [Candidate]) -> List<Scores> {
  var all = List<Scores>()
  for block in blocks {
    var best = [i32.max_value(); lanes]
    for seed in seeds {
      for k in 0..lanes { best[k] = min(best[k], score(seed, block, k) + 1) }
    }

    all.push(best)
  }

  all
}

// Seeds each block with the matches of a nearby block of a coarser tree, whose labels are positions
// in `rivals`.
pub fn Matches.guided(
  targets: Frozen<Targets>,
  guides: [List<Place>],
  coarser: Matches,
  rivals: [Candidate],
) -> Matches {
  Matches.seeded(targets, coarser.shirts, i => {
    guided_scores(targets.regions[i].blocks, guides[i], coarser.patches, rivals)
  })
}

simd fn guided_scores(
  blocks: [Block],
  guides: [Place],
  coarser: [Patch],
  rivals: [Candidate],
) -> List<Scores> {
  var all = List<Scores>()
  all.reserve_exact(blocks.size)
  for i, block in blocks {
    var best = [i32.max_value(); lanes]
    for winner in coarser[guides[i].region].winners[guides[i].block] {
      seed = rivals[label_of(winner)]
      for k in 0..lanes { best[k] = min(best[k], score(seed, block, k) + 1) }
    }

    all.push(best)
  }

  all
}

inline fn score(rival: Candidate, block: Block, k: Int) -> i32 {
  rival.score(block.lab[0][k], block.lab[1][k], block.lab[2][k])
}

const seed_count = 32

fn sample(rivals: [Candidate], count: Size) -> List<Candidate> {
  List.filled_by(min(count, rivals.size), i => rivals[i * rivals.size / min(count, rivals.size)])
}

// Seeds the colors from ever larger samples of some candidates, so that few of the rest get far
// down the tree.
pub fn Matches.sampled(targets: Frozen<Targets>, shirts: Size, rivals: [Candidate]) -> Matches {
  seeds = sample(rivals, seed_count)
  var matches = Matches.seeded(targets, shirts, i => seed_scores(targets.regions[i].blocks, seeds))
  var count = 12 * seed_count
  while 4 * count < rivals.size {
    some_rivals = sample(rivals, count)
    if count > 12 * seed_count { matches.lower_caps() }
    matches.add([some_rivals[..]])
    count *= 12
  }

  // A seed's label mustn't outlast it.
  Matches.seeded(
    targets,
    shirts,
    i => matches.patches[i].scores.map(row => fixed.map(row, held => held + 1)),
  )
}

pub fn in_lists(rivals: [Candidate]) -> List<[Candidate]> { rivals.chunks(1 << 12).list() }

// Some candidates, and their openings in each row of regions.
data Entrants { rivals: [Candidate], openings: List<Openings> }

spec fn Patch.can_lose_to(self, rival: Candidate, blocks: [Block], shirts: Size) -> Bool {
  any at, block in blocks {
    @scores.get(at) is some(held) and can_win(rival, block, held, shirts)
  }
}

spec fn can_win(rival: Candidate, block: Block, held: Scores, shirts: Size) -> Bool {
  any k in 0..lanes {
    is_contender(rival, block.color(k), held[k], 1.0 / F32(shirts))
  }
}

fn Matches.enter(self, lists: [[Candidate]], capped: [Patch]) -> List<Entrants> {
  from lists
  claim result.size == lists.size and every i, own in result { identical(own.rivals, lists[i]) }
  claim if are_capped(capped, @targets, @shirts) {
    every own in result {
      every region, patch in capped { own.are_admitted(@targets, patch, region, @shirts) }
    }
  }

  tops = caps.in_nodes(capped.map(patch => patch.caps.whole))
  openings = parallel.map(lists, rivals => openings_in(tops, @targets.top, rivals, @shirts))
  prove if are_capped(capped, @targets, @shirts) {
    every region, patch in capped {
      every rival: Candidate {
        if patch.can_lose_to(rival, @targets.regions[region].blocks, @shirts) {
          tops[region / lanes].must_admit(
            @targets.top[region / lanes],
            region % lanes,
            rival,
            1.0 / F32(@shirts),
          )
        }
      }
    }
  }

  var all = List<Entrants>()
  spec found = openings
  for i, own in take openings {
    invariant all.size == i and every at, done in all {
      identical(done.rivals, lists[at]) and identical(done.openings, found[at])
    }

    all.push(Entrants { rivals: lists[i], openings: own })
  }

  all
}

fn openings_in(tops: [Caps], boxes: [Boxes], rivals: [Candidate], shirts: Size) -> List<Openings> {
  claim result.size == tops.size
  claim every row, own in tops {
    every i, rival in rivals {
      every k in 0..lanes {
        if boxes.get(row) is some(box) and own.must_admit(box, k, rival, 1.0 / F32(shirts)) {
          is_open(result[row], i, k)
        }
      }
    }
  }

  List.filled_by(tops.size, row => {
    var found: Openings = []
    _ = tops[row].find_openings(boxes[row], rivals, shirts, edit found)
    found
  })
}

fn contenders_in(region: Size, all: [Entrants]) -> List<Candidate> {
  claim every rival: Candidate {
    is_among(rival, result) == any own in all {
      own.openings.get(region / lanes) is some(row)
        and enters(own.rivals, row, region % lanes, rival)
    }
  }

  (row, child) = (region / lanes, region % lanes)
  var kept = List<Candidate>()
  kept.reserve_exact(all.sum(own => caps.count_contenders(own.openings[row], child)))
  for own in all {
    caps.copy_contenders(own.rivals, own.openings[row], child, edit kept)
  }

  kept
}

// The candidates have to be new, and in the order of their labels. The lowest label wins a tie.
pub fn Matches.add(edit self, lists: [[Candidate]]) {
  claim identical(@targets, old @targets) and @shirts == old @shirts

  // No candidate is nearer to any color than that color's match is now.
  claim every list in lists {
    every rival in list {
      if rival.is_for(1.0 / F32(@shirts)) {
        every i, region in @targets.regions {
          every at, block in region.blocks { is_as_near(block, @patches[i].scores[at], rival) }
        }
      }
    }
  }

  // Each match is the one from before, or else one of the candidates, at its true distance.
  claim every i, region in @targets.regions {
    every at, block in region.blocks {
      every k in 0..lanes {
        (now, before) = (@patches[i].match_at(at, k), (old self).patches[i].match_at(at, k))
        now.score <= before.score
          and (now.is_kept(before) or any list in lists { now.is_one_of(list, block, k) })
      }
    }
  }

  (top, targets, shirts) = (@enter(lists, @patches), @targets, @shirts)
  spec before = @patches
  @patches.parallel_each((i, edit patch) => {
    invariant @patches.size == before.size
      and every later in i..before.size { identical(@patches[later], before[later]) }

    rivals = contenders_in(i, top)
    spec (earlier, entered) = (patch, rivals)

    patch.add(targets.regions[i], rivals, shirts)
    proof all_are_met(patch, earlier, targets.regions[i], entered, lists, shirts)
  })
}

spec data Match { score: i32, label: u32 }

spec fn Patch.match_at(self, block: Int, k: Int) -> Match {
  require 0 <= block < @scores.size, block < @winners.size, 0 <= k < lanes

  Match { score: @scores[block][k], label: label_of(@winners[block][k]) }
}

// A color that has no match yet has the highest score, and any label.
spec fn Match.is_kept(self, before: Match) -> Bool {
  @score == before.score and (@label == before.label or @score == i32.max_value())
}

spec fn Match.is_one_of(self, rivals: [Candidate], block: Block, k: Int) -> Bool {
  0 <= k < lanes and any rival in rivals {
    score(rival, block, k) == @score and label_of(rival.label) == @label
  }
}

spec fn is_as_near(block: Block, scores: Scores, rival: Candidate) -> Bool {
  every k in 0..lanes { scores[k] <= score(rival, block, k) }
}

fn Patch.add(edit self, region: Region, take rivals: List<Candidate>, shirts: Size) {
  proved require @is_capped(region, shirts), @winners.size == @scores.size, region.is_boxed()
  claim @is_capped(region, shirts) and @winners.size == @scores.size
  claim every at, block in region.blocks {
    is_fair(block, @scores[at], @winners[at], (old @scores)[at], (old @winners)[at], old rivals)
  }

  claim every at, block in region.blocks {
    every rival in old rivals {
      if rival.is_for(1.0 / F32(shirts)) { is_as_near(block, @scores[at], rival) }
    }
  }

  // The caps and the boxes leave a way open to each block that a candidate can win in.
  prove every at, block in region.blocks {
    every rival in rivals {
      if can_win(rival, block, @scores[at], shirts) { must_reach(@caps, region, shirts, at, rival) }
    }
  }

  var down = Descent(@caps, region, rivals, shirts)
  loop {
    invariant identical(down.caps, @caps)
      and identical(down.region, region)
      and down.shirts == shirts
    invariant @scores.size == region.blocks.size and @winners.size == region.blocks.size
    invariant every rival: Candidate {
      if is_on_path(down.path, rival) { is_among(rival, old rivals) }
    }

    invariant every at, block in region.blocks {
      is_fair(block, @scores[at], @winners[at], (old @scores)[at], (old @winners)[at], old rivals)
    }

    invariant every at, block in region.blocks {
      every rival in old rivals {
        if must_reach(@caps, region, shirts, at, rival) {
          is_on_its_way(down.path, at, rival) or is_as_near(block, @scores[at], rival)
        }
      }
    }

    open = down.next() else break
    spec (held, holders) = (@scores, @winners)
    find_winners(region.blocks, down.path[0], open, edit @scores, edit @winners)
    prove every rival in down.path[0].rivals { is_among(rival, old rivals) }
    prove every at, block in region.blocks {
      is_fair(block, @scores[at], @winners[at], (old @scores)[at], (old @winners)[at], old rivals)
    } by {
      fair_twice(
        block,
        [(old @scores)[at], held[at], @scores[at]],
        [(old @winners)[at], holders[at], @winners[at]],
        down.path[0].rivals,
        old rivals,
      )
    }
  }

  prove every at in 0..region.blocks.size {
    every k in 0..lanes { @scores[at][k] <= (old @scores)[at][k] }
  }

  proof caps.still_covers(@caps, region.blocks, old @scores, @scores, 1.0 / F32(shirts))
  prove every at, block in region.blocks {
    every rival in old rivals {
      if can_win(rival, block, (old @scores)[at], shirts) { is_as_near(block, @scores[at], rival) }
    }
  }

  prove every at, block in region.blocks {
    every rival in old rivals {
      if rival.is_for(1.0 / F32(shirts)) { is_as_near(block, @scores[at], rival) }
    }
  } by {
    loser_stays_behind(block, (old @scores)[at], @scores[at], rival, shirts)
  }
}

simd fn find_winners(
  blocks: [Block],
  here: Arrivals,
  open: u16,
  edit scores: [Scores],
  edit winners: [Winners],
) {
  require scores.size == blocks.size, winners.size == blocks.size
  claim every at, block in blocks {
    is_fair(block, scores[at], winners[at], (old scores)[at], (old winners)[at], here.rivals)
  }

  claim every at, block in blocks {
    every rival: Candidate {
      if Arrivals { ..here, open }.has_waiting(0, at, rival) {
        is_as_near(block, scores[at], rival)
      }
    }
  }

  var rest = open
  while rest != 0 {
    invariant every at, block in blocks {
      is_fair(block, scores[at], winners[at], (old scores)[at], (old winners)[at], here.rivals)
    }

    child = rest.trailing_zeros()
    rest &= rest - 1
    at = here.node * lanes + child
    (scores[at], winners[at]) =
      match_block(blocks[at], here.rivals, here.openings, child, scores[at], winners[at])
  }
}

inline fn match_block(
  colors: Block,
  rivals: [Candidate],
  openings: Openings,
  child: masks.Lane16,
  held: Scores,
  holders: Winners,
) -> (Scores, Winners) {
  claim is_fair(colors, result.0, result.1, held, holders, rivals)
  claim every rival: Candidate {
    if enters(rivals, openings, child, rival) { is_as_near(colors, result.0, rival) }
  }

  var block = copy colors, best = [i32.max_value(); lanes]
  var first = [u32(0); lanes], last = [u32(0); lanes]
  var left = Contenders(openings, child)
  while left.next() is some(i) {
    invariant every at, rival in rivals {
      if is_open(openings, at, child) { left.has(at) or is_as_near(colors, best, rival) }
    }

    invariant every k in 0..lanes {
      best[k] == i32.max_value() or any rival in rivals {
        score(rival, colors, k) == best[k] and rival.label == first[k]
      }
    }

    rival = rivals[i]
    for k in 0..lanes {
      own = score(rival, block, k)
      first[k] = if own < best[k] { rival.label } else { first[k] }
      last[k] = if own <= best[k] { rival.label } else { last[k] }
      best[k] = min(best[k], own)
    }
  }

  var scores = held, winners = holders
  for k in 0..lanes {
    invariant every done in 0..k {
      scores[done] == min(held[done], best[done])
        and ((best[done] >= held[done] and label_of(winners[done]) == label_of(holders[done]))
          or (best[done] <= held[done] and label_of(winners[done]) == label_of(first[done])))
    }

    better = if first[k] == last[k] { first[k] } else { first[k] | tied }
    kept = if best[k] == held[k] { min(first[k], label_of(holders[k])) | tied } else { holders[k] }
    winners[k] = if best[k] < held[k] { better } else { kept }
    scores[k] = min(held[k], best[k])
  }

  (scores, winners)
}

// Caps and a sieve for some new candidates, which are closer than those of the matches themselves.
pub type Forecast { patches: List<Patch>, pub readonly sieve: Sieve }

// Tries a sample of the candidates that `gains` is to be given, of which there will be about
// `recipes`. If they do far better than the matches, they rule out most of each other.
pub fn Matches.forecast<n>(self, lists: [[Candidate]], recipes: Size) -> Forecast {
  top = @enter(lists, @patches)
  patches = parallel.filled_by(@patches.size, i => {
    (region, patch) = (@targets.regions[i], @patches[i])
    var scores = copy patch.scores
    var down = Descent(patch.caps, region, contenders_in(i, top), @shirts)
    while down.next() is some(open) {
      Arrivals { node, rivals, openings, .. } = down.path[0]
      blocks = region.blocks.chunk_up_to(node, lanes)
      lower_to_worst<n>(blocks, edit scores.chunk_up_to(node, lanes), rivals, openings, open)
    }

    Patch { caps: RegionCaps.fit(region, scores, @shirts), scores, winners: [] }
  })

  Forecast { sieve: @sieve_for(patches, recipes), patches }
}

// Returns how much the total distance would fall, for each of `n` sets of new candidates. A label
// has a bit for each set that its candidate is in.
pub fn Matches.gains<n>(self, lists: [[Candidate]], forecast: read Forecast?) -> [i128; n] {
  capped: [Patch] = if forecast is some(own) { own.patches } else { @patches }
  top = @enter(lists, capped)
  by_region = parallel.filled_by(@patches.size, i => {
    (region, scores) = (@targets.regions[i], @patches[i].scores[..])
    var own = [i128(0); n]
    var down = Descent(capped[i].caps, region, contenders_in(i, top), @shirts)
    while down.next() is some(open) {
      Arrivals { node, rivals, openings, .. } = down.path[0]
      blocks = region.blocks.chunk_up_to(node, lanes)
      add_gains(blocks, scores.chunk_up_to(node, lanes), rivals, openings, open, edit own)
    }

    own
  })

  var all = [i128(0); n]
  for own in by_region {
    for set in 0..n { all[set] += own[set] }
  }

  all
}

// For each label and set, a number to raise a score to. It puts a candidate out of the running in
// the sets that it isn't in, with no branch.
const floors: [[i32; 8]; 256] = {
  var all = [[i32.max_value(); 8]; 256]
  for label in 0..256 {
    for set in 0..8 {
      if ((label >> set) & 1) == 1 { all[label][set] = i32.min_value() }
    }
  }

  all
}

// Returns a block's scores with each set of candidates.
inline fn best_by_set<n>(
  block: Block,
  held: Scores,
  rivals: [Candidate],
  openings: Openings,
  child: masks.Lane16,
) -> [Scores; n] {
  var colors = copy block, best = [held; n]
  var left = Contenders(openings, child)
  while left.next() is some(i) {
    rival = rivals[i]
    var own = [i32(0); lanes]
    for k in 0..lanes { own[k] = score(rival, colors, k) }
    for set in 0..n {
      floor = if n == 1 { i32.min_value() } else { floors[u8.wrap(rival.label)][set] }
      for k in 0..lanes { best[set][k] = min(best[set][k], max(own[k], floor)) }
    }
  }

  best
}

simd fn lower_to_worst<n>(
  blocks: [Block],
  edit scores: [Scores],
  rivals: [Candidate],
  openings: Openings,
  open: u16,
) {
  each_child(open, child => {
    best = best_by_set<n>(blocks[child], scores[child], rivals, openings, child)
    var worst = best[0]
    for set in 1..n {
      for k in 0..lanes { worst[k] = max(worst[k], best[set][k]) }
    }

    scores[child] = worst
  })
}

simd fn add_gains<n>(
  blocks: [Block],
  scores: [Scores],
  rivals: [Candidate],
  openings: Openings,
  open: u16,
  edit gains: [i128; n],
) {
  var sums = [[0; lanes]; n], rest = open
  for done in 0..lanes {
    invariant every set in 0..n {
      every k in 0..lanes { -done * (1 << 56) <= sums[set][k] <= done * (1 << 56) }
    }

    if rest == 0 { break }
    child = rest.trailing_zeros()
    rest &= rest - 1

    var block = copy blocks[child], held = scores[child]
    best = best_by_set<n>(block, held, rivals, openings, child)
    for set in 0..n {
      for k in 0..lanes {
        sums[set][k] += Int(block.weight[k]) * (Int(held[k]) - best[set][k])
      }
    }
  }

  for set in 0..n {
    for sum in sums[set] { gains[set] += sum }
  }
}

// Brings the caps down to the matches so far. Adding candidates leaves them valid, but loose.
pub fn Matches.lower_caps(edit self) {
  (targets, shirts) = (@targets, @shirts)
  @patches.parallel_each((i, edit patch) => {
    patch.caps = RegionCaps.fit(targets.regions[i], patch.scores, shirts)
  })
}

// Returns a sieve for about this many recipes. A finer one is tighter, but takes longer to make.
pub fn Matches.sieve(self, recipes: Size) -> Sieve {
  // It has to pass each candidate that's as near to some color as that color's match.
  claim every i, patch in @patches {
    every rival: Candidate {
      if patch.can_lose_to(rival, @targets.regions[i].blocks, @shirts) {
        result.must_pass(rival, 1.0 / F32(@shirts))
      }
    }
  }

  @sieve_for(@patches, recipes)
}

// Only tests call this. It gives them a sieve of any fineness without the recipes to call for one.
pub fn Matches.sieve_with(self, side: Side) -> Sieve { @sieve_over(@patches, side) }

fn Matches.sieve_for(self, patches: [Patch], recipes: Size) -> Sieve {
  colors = lanes * patches.sum(patch => patch.scores.size)
  if recipes < 50_000 + colors / 4 { return Sieve.open() }
  @sieve_over(patches, if recipes < 600_000 { 5 } else { 4 })
}

fn Matches.sieve_over(self, patches: [Patch], side: Side) -> Sieve {
  Sieve.new(@targets.regions, patches.map(patch => patch.scores[..]), @shirts, side)
}

// Adds up each color's distance from its match, times its weight.
pub fn Matches.total_distance(self) -> i128 {
  totals = parallel.filled_by(@patches.size, i => {
    weighted_sum(@targets.regions[i].blocks, @patches[i].scores)
  })

  totals.sum() + @targets.squares * @shirts
}

simd fn weighted_sum(blocks: [Block], scores: [Scores]) -> i128 {
  var total: i128 = 0
  for node in 0..blocks.size.ceil_div(lanes) {
    var sums = [0; lanes]
    for i in 0..lanes {
      at = node * lanes + i
      if at >= blocks.size { break }
      for k in 0..lanes { sums[k] += Int(blocks[at].weight[k]) * Int(scores[at][k]) }
    }

    for sum in sums { total += sum }
  }

  total
}

// Returns the label of each color's match, in the order that the tree's `count` colors were given.
// A color that has no weight gets 0.
pub fn Matches.winners(self, count: Size) -> List<u32> {
  var labels = List.filled(count, u32(0))
  for i, region in @targets.regions {
    for at, origin in region.origins {
      labels[origin] = label_of(@patches[i].winners[at / lanes][at % lanes])
    }
  }

  labels
}

// Visits the label of each match that no other candidate ties with, until `visit` returns false.
pub fn Matches.each_sole_winner(self, visit: fn(u32) -> Bool) {
  for patch in @patches {
    for row in patch.winners {
      for winner in row {
        if winner < tied and not visit(winner) { return }
      }
    }
  }
}
