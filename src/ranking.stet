// Ranks the funds of a comparison.
part of comparison

// `fund` is an index of the entries. Funds that tie have the same rank.
pub data Standing { rank: Int, fund: Size }

// What a fund is ranked by. A figure that's missing for one fund is missing for all, so they tie.
type Score = worst(Loss) | figure(F64) | missing

spec fn Measure.score(self, risks: Risks, period: Int) -> Score {
  opaque
  if not 0 <= period < risks.truths.size { return :missing }
  Figures { volatility, beta } = risks.figures(period)
  if self is :decline { return :worst(risks.worst_loss(period)) }
  if self is :volatility and volatility is some(figure) { return :figure(figure) }
  if self is :beta and beta is some(figure) { :figure(figure.abs()) } else { :missing }
}

spec fn Score.beats(self, other: Score) -> Bool {
  opaque
  (self is :worst(ours) and other is :worst(theirs) and ours.takes_less(theirs))
    or (self is :figure(ours) and other is :figure(theirs) and ours < theirs)
}

// Whether they're all exact losses, all numbers, or all missing.
spec fn are_alike(scores: [Score]) -> Bool {
  (every one in scores { one is :worst(lost) and lost.is_exact() })
    or (every one in scores { one is :figure(figure) and not figure.is_nan() })
    or every one in scores { one is :missing }
}

// A fund comes before those that it beats. Funds that tie keep the order that they were named in.
spec fn comes_before(scores: [Score], ours: Size, theirs: Size) -> Bool {
  ours < scores.size
    and theirs < scores.size
    and not scores[theirs].beats(scores[ours])
    and (scores[ours].beats(scores[theirs]) or ours < theirs)
}

// Those that beat a fund are the ones in the places before its rank, which counts from 1.
spec fn is_rank(rank: Int, scores: [Score], funds: [Size], at: Int) -> Bool {
  1 <= rank <= at + 1 <= funds.size and funds[at] < scores.size and every ahead in 0..at {
    funds[ahead] < scores.size
      and scores[funds[ahead]].beats(scores[funds[at]]) == (ahead + 1 < rank)
  }
}

spec fn are_in_order(scores: [Score], funds: [Size]) -> Bool {
  every at, fund in funds {
    fund < scores.size and every ahead in 0..at { comes_before(scores, funds[ahead], fund) }
  }
}

// Ranks the funds in one period, the smoothest ride first.
pub fn Comparison.standings(self, period: Size) -> List<Standing> {
  spec exact = @entries.map(entry => @request.ranked_by.score(entry.risks, period))
  spec order = result.map(standing => standing.fund)

  // Every fund is ranked once, and the benchmark isn't.
  claim order.size == @entries.size - 1 and every fund in 1..@entries.size { order.has(fund) }

  // That volatilities and betas are alike is only tested.
  claim if are_alike(exact) or (floats.are_exact() and @request.ranked_by is :decline) {
    are_in_order(exact, order)
      and every at, standing in result { is_rank(standing.rank, exact, order, at) }
  }

  scores = @entries.map(entry => score(entry.risks, period, @request.ranked_by))
  prove identical(scores, exact)
  funds = in_order(scores)
  all = with_ranks(funds, scores)
  prove all.map(standing => standing.fund) == funds
  all
}

fn in_order(scores: [Score]) -> List<Size> {
  claim result.size == scores.size - 1 and every fund in 1..scores.size { result.has(fund) }
  claim if are_alike(scores) { are_in_order(scores, result) }

  var funds = List.filled_by(scores.size - 1, at => Size(at + 1))
  prove every fund in 1..scores.size { funds[fund - 1] == fund and funds.has(fund) }
  funds.sort_with((a, b) => scores[a].is_smoother(scores[b]))

  // The sort's own claim needs every comparison to return, which isn't proved of big integers.
  proof if are_alike(scores) { beating_is_an_order(scores) }
  for at in 1..funds.size {
    invariant if are_alike(scores) { are_in_order(scores, funds[..min(at, funds.size)]) }

    (ahead, fund) = (funds[at - 1], funds[at])
    is_in_place = if ahead < fund {
      not scores[fund].is_smoother(scores[ahead])
    } else {
      scores[ahead].is_smoother(scores[fund])
    }

    if not is_in_place { panic("the funds were sorted") }
  }

  funds
}

fn with_ranks(funds: [Size], scores: [Score]) -> List<Standing> {
  spec are_sorted = are_alike(scores) and are_in_order(scores, funds)
  claim result.size == funds.size
  claim every at, standing in result {
    standing.fund == funds[at] and (not are_sorted or is_rank(standing.rank, scores, funds, at))
  }

  proof if are_alike(scores) { beating_is_an_order(scores) }
  var all = List<Standing>()
  all.reserve_exact(funds.size)
  for at, fund in funds {
    is_behind = at == 0 or scores[funds[at - 1]].is_smoother(scores[fund])
    all.push(Standing { rank: if is_behind { at + 1 } else { all[at - 1].rank }, fund })
  }

  all
}

fn score(risks: Risks, period: Size, ranked_by: Measure) -> Score {
  claim identical(result, ranked_by.score(risks, period))

  claim if floats.are_exact() and ranked_by is :decline {
    result is :worst(lost) and lost.is_exact()
  }

  risk = risks.in_period(period)
  match ranked_by {
    :decline => :worst(risk.worst_loss())
    :volatility => if risk.figures.volatility is some(figure) { :figure(figure) } else { :missing }
    :beta => if risk.figures.beta is some(figure) { :figure(figure.abs()) } else { :missing }
  }
}

inline fn Score.is_smoother(self, other: Score) -> Bool {
  claim if @is_exact() and other.is_exact() { result == @beats(other) }

  if self is :worst(ours) and other is :worst(theirs) { return ours.is_smaller(theirs) }
  self is :figure(ours) and other is :figure(theirs) and ours < theirs
}

spec fn Score.is_exact(self) -> Bool {
  if self is :worst(lost) { lost.is_exact() } else { true }
}

proof fn beating_is_an_order(scores: [Score]) {
  require are_alike(scores)
  claim is_strict_weak_order(scores, (a, b) => a.beats(b))
}
