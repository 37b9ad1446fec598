// Why the candidates that reach a block stand for them all.
part of matches

// Each candidate that might win a color of this region has an opening there.
spec fn Entrants.are_admitted(
  self,
  targets: Targets,
  patch: Patch,
  region: Int,
  shirts: Size,
) -> Bool {
  targets.regions.get(region) is some(own)
    and @openings.get(region / lanes) is some(row)
    and every i, rival in @rivals {
      if patch.can_lose_to(rival, own.blocks, shirts) { is_open(row, i, region % lanes) }
    }
}

// What `Matches.add` claims, for one region.
spec fn Patch.has_met(
  self,
  lists: [[Candidate]],
  before: Patch,
  region: Region,
  shirts: Size,
) -> Bool {
  @is_capped(region, shirts)
    and @winners.size == @scores.size
    and before.scores.size == @scores.size
    and before.winners.size == @scores.size
    and every at, block in region.blocks {
      (every list in lists {
        every rival in list {
          if rival.is_for(1.0 / F32(shirts)) { is_as_near(block, @scores[at], rival) }
        }
      })
        and every k in 0..lanes {
          (now, earlier) = (@match_at(at, k), before.match_at(at, k))
          now.score <= earlier.score
            and (now.is_kept(earlier) or any list in lists { now.is_one_of(list, block, k) })
        }
    }
}

// No match has got worse, and each is the one that was held or else one of the candidates.
spec fn is_fair(
  block: Block,
  scores: Scores,
  winners: Winners,
  held: Scores,
  holders: Winners,
  rivals: [Candidate],
) -> Bool {
  every k in 0..lanes {
    now = Match { score: scores[k], label: label_of(winners[k]) }
    scores[k] <= held[k]
      and (now.is_kept(Match { score: held[k], label: label_of(holders[k]) })
        or now.is_one_of(rivals, block, k))
  }
}

proof fn fair_twice(
  block: Block,
  scores: [Scores; 3],
  winners: [Winners; 3],
  near: [Candidate],
  rivals: [Candidate],
) {
  require is_fair(block, scores[1], winners[1], scores[0], winners[0], rivals)
  require is_fair(block, scores[2], winners[2], scores[1], winners[1], near)
  require every rival in near { is_among(rival, rivals) }
  claim is_fair(block, scores[2], winners[2], scores[0], winners[0], rivals)
}

// A candidate that couldn't win with the earlier scores can't with lower ones.
proof fn loser_stays_behind(
  block: Block,
  held: Scores,
  scores: Scores,
  rival: Candidate,
  shirts: Size,
) {
  require rival.is_for(1.0 / F32(shirts)), every k in 0..lanes { scores[k] <= held[k] }
  claim can_win(rival, block, held, shirts) or is_as_near(block, scores, rival)
}

proof fn all_are_met(
  patch: Patch,
  before: Patch,
  region: Region,
  entered: [Candidate],
  lists: [[Candidate]],
  shirts: Size,
) {
  require patch.is_capped(region, shirts), patch.winners.size == patch.scores.size
  require before.scores.size == patch.scores.size, before.winners.size == patch.scores.size
  require every rival in entered {
    any list in lists { is_among(rival, list) }
  }

  require every list in lists {
    every rival in list {
      if before.can_lose_to(rival, region.blocks, shirts) { is_among(rival, entered) }
    }
  }

  require every at, block in region.blocks {
    is_fair(
      block,
      patch.scores[at],
      patch.winners[at],
      before.scores[at],
      before.winners[at],
      entered,
    )
  }

  require every at, block in region.blocks {
    every rival in entered {
      if rival.is_for(1.0 / F32(shirts)) { is_as_near(block, patch.scores[at], rival) }
    }
  }

  claim patch.has_met(lists, before, region, shirts)

  prove every at, block in region.blocks {
    every list in lists {
      every rival in list {
        if rival.is_for(1.0 / F32(shirts)) { is_as_near(block, patch.scores[at], rival) }
      }
    }
  } by {
    loser_stays_behind(block, before.scores[at], patch.scores[at], rival, shirts)
  }
}
