// Finds the best of many drafts without measuring them all in full. Each level of the ladder gives
// a closer bound, and a draft drops out once its bound shows that it can't win.
import parallel
import ./design { Design, Mismatch }
import ./family { Family, Member }
import ./press { Draft }
import ./recipes { Detail }

pub data Trial { draft: Draft, mismatch: Mismatch }

// A draft's mismatch is at least `bound`, which came from `level`, or from none if that's -1.
data Record { bound: Mismatch = 0, level: Int = -1 }

// What earlier contests found out. They have to have given drafts of one shape the same detail.
pub type Records { by_draft: Map<Draft, Record> }

pub fn Records.new() -> Records { Records { by_draft: Map() } }

const no_limit = Mismatch.max_value()

// A draft has to come before `to_beat` to win: by its mismatch, and then by its position.
type Contest {
  design: read Design,
  drafts: [Draft],
  detail: Detail,
  records: List<Record>,
  to_beat: (Mismatch, Int),
  family: Family? = none,
}

// Returns the first of the drafts with the least mismatch, if that's below the limit. If there's a
// `rest`, each draft has to be that with one more ink.
pub fn winner(
  design: Design,
  drafts: [Draft],
  rest: read Draft?,
  detail: Detail,
  limit: Mismatch?,
  edit known: Records,
) -> Trial? {
  claim if result is some(trial) { drafts.has(trial.draft) }

  records = drafts.map(draft => known.by_draft.get(draft) else Record {})
  to_beat = (limit else no_limit, -1)
  var contest = Contest { design, drafts, detail, records, to_beat }
  contest.run(rest)
  for i, draft in drafts { known.by_draft[draft] = contest.records[i] }

  (mismatch, position) = contest.to_beat
  Trial { draft: try drafts.get(position), mismatch }
}

fn Contest.run(edit self, rest: read Draft?) {
  from rest

  exact = @design.ladder.exact_level()
  for i in 0..@drafts.size { @note_leader(i) }
  if rest is some(shared) and @contenders().size > 1 {
    @family = Family.new(@design, shared, @detail)
  }

  for level in 0..exact {
    @measure(@contenders().filter(i => @is_worth_bounding(i, level)), level)

    // The sooner the winner's mismatch is known, the more of the others it puts out.
    if @contenders().min_by(i => @guess(i)) is some(likely) and @guess(likely) < @to_beat.0 {
      if @design.ladder.slack(level) < min(@to_beat.0 - @guess(likely), @guess(likely) / 4) {
        @measure([likely], exact)
      }
    }
  }

  @measure(@contenders(), exact)
}

// The drafts that might still win, and haven't been measured in full.
fn Contest.contenders(self) -> List<Int> {
  List.filled_by(@drafts.size, i => i).filter(i => {
    @records[i].level < @design.ladder.exact_level() and (@records[i].bound, i) < @to_beat
  })
}

// A guess only chooses what to measure next, so it can't change the winner.
fn Contest.guess(self, i: Int) -> Mismatch {
  Record { bound, level } = @records[i]
  if level < 0 { no_limit } else { bound + @design.ladder.slack(level) * 15 / 16 }
}

fn Contest.is_worth_bounding(self, i: Int, level: Size) -> Bool {
  if @records[i].level >= level { return false }
  slack = @design.ladder.slack(level)
  if @records[i].level >= 0 {
    return @guess(i) - slack * 3 / 4 > @to_beat.0 or @to_beat.0 == no_limit
  }

  // Until a draft has been looked at, it's likely to be about as bad as the rest is by itself.
  if @rest_guess() is some(rest) and @to_beat.0 != no_limit { return slack < rest - @to_beat.0 }
  slack < (@rest_guess() else no_limit) / 3
}

fn Contest.rest_guess(self) -> Mismatch? { @family?.guess }

fn Contest.measure(edit self, chosen: [Int], level: Size) {
  if chosen.is_empty() { return }

  // A draft that hasn't been looked at can only matter if it's about as good as the one to beat.
  members = chosen.map(i => Member {
    draft: @drafts[i],
    guess: if @records[i].level < 0 { @to_beat.0 } else { @guess(i) },
  })

  // The rest takes about as long to measure as one draft does.
  bounds = if edit @family is some(family) and (chosen.size > 1 or family.is_prepared(level)) {
    family.bounds(members, level)
  } else {
    parallel.map(members, member => @design.bound(member.draft, @detail, level))
  }

  for k, i in chosen {
    @records[i] = Record { bound: bounds[k], level }
    @note_leader(i)
  }
}

fn Contest.note_leader(edit self, i: Int) {
  Record { bound, level } = @records[i]
  if level == @design.ladder.exact_level() and (bound, i) < @to_beat { @to_beat = (bound, i) }
}
