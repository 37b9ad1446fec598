// Why the candidates that reach a block stand for them all.
part of matches

proof fn fair_twice(
  block: Block,
  scores: [Scores; 3],
  winners: [Winners; 3],
  near: [Candidate],
  rivals: [Candidate],
) {
  require is_fair(block, scores[1], winners[1], scores[0], winners[0], rivals)
  require is_fair(block, scores[2], winners[2], scores[1], winners[1], near)
  require every rival in near { is_among(rival, rivals) }
  claim is_fair(block, scores[2], winners[2], scores[0], winners[0], rivals)
}

// A candidate that couldn't win with the earlier scores can't with lower ones.
proof fn loser_stays_behind(
  block: Block,
  held: Scores,
  scores: Scores,
  rival: Candidate,
  shirts: Size,
) {
  require rival.is_for(1.0 / F32(shirts)), every k in 0..lanes { scores[k] <= held[k] }
  claim can_win(rival, block, held, shirts) or is_as_near(block, scores, rival)
}

proof fn all_are_met(
  patch: Patch,
  before: Patch,
  region: Region,
  entered: [Candidate],
  lists: [[Candidate]],
  shirts: Size,
) {
  require patch.is_capped(region, shirts), patch.winners.size == patch.scores.size
  require before.scores.size == patch.scores.size, before.winners.size == patch.scores.size
  require every rival in entered {
    any list in lists { is_among(rival, list) }
  }

  require every list in lists {
    every rival in list {
      if before.can_lose_to(rival, region.blocks, shirts) { is_among(rival, entered) }
    }
  }

  require every at, block in region.blocks {
    is_fair(
      block,
      patch.scores[at],
      patch.winners[at],
      before.scores[at],
      before.winners[at],
      entered,
    )
  }

  require every at, block in region.blocks {
    every rival in entered {
      if rival.is_for(1.0 / F32(shirts)) { is_as_near(block, patch.scores[at], rival) }
    }
  }

  claim patch.has_met(lists, before, region, shirts)

  prove every at, block in region.blocks {
    every list in lists {
      every rival in list {
        if rival.is_for(1.0 / F32(shirts)) { is_as_near(block, patch.scores[at], rival) }
      }
    }
  } by {
    loser_stays_behind(block, before.scores[at], patch.scores[at], rival, shirts)
  }

  prove every at, block in region.blocks {
    every k in 0..lanes {
      if patch.match_at(at, k).is_one_of(entered, block, k) {
        any list in lists { patch.match_at(at, k).is_one_of(list, block, k) }
      }
    }
  } by {
    is_in_some_list(patch.match_at(at, k), entered, lists, block, k)
  }
}

proof fn is_in_some_list(
  found: Match,
  entered: [Candidate],
  lists: [[Candidate]],
  block: Block,
  k: Int,
) {
  require found.is_one_of(entered, block, k),
    every rival in entered {
      any list in lists { is_among(rival, list) }
    }

  claim any list in lists { found.is_one_of(list, block, k) }
}
