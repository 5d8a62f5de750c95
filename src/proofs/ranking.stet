// The steps that prove `highest_quotients`.
part of ranking

proof fn seats_rank_first(count: Count, outcome: Outcome, won: Place, lost: Place) {
  require count.has_outcome(outcome)
    and won.is_right_for(outcome.council.winning)
    and lost.is_right_for(outcome.council.winning)

  claim if won.is_seat and not lost.is_seat { won.quotient.is_at_least(lost.quotient) }

  // The winner is at least its list's last seat, and the loser is its list's next quotient.
  seats_follow_the_votes(count, outcome, won.list, lost.list)
}
