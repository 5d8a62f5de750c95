// Ranks the quotients of rule 1, for the record's table.
part proofs/ranking

import ./count { Count, Outcome }
import ./round { Round }
import ./seats { Quotient, max_seats }
import ./theorems { seats_follow_the_votes }

pub data Place { list: Size, quotient: Quotient, is_seat: Bool }

// A tied seat that the committee has given comes before the equal quotients that lost.
fn Place.outranks(self, other: Place) -> Bool {
  @quotient.beats(other.quotient)
    or (@is_seat and not other.is_seat and not other.quotient.beats(@quotient))
}

spec fn Place.is_right_for(self, round: Round) -> Bool {
  @list < round.sharing.shares.size
    and 0 < @quotient.votes == round.sharing.shares[@list].votes
    and @quotient.divisor <= round.seats_of(@list) + 1
    and @quotient.divisor <= round.sharing.shares[@list].divisors.size()
    and @is_seat == (@quotient.divisor <= round.seats_of(@list))
}

// Whether these are just the quotients that won a seat, and each list's best that didn't.
pub spec fn are_the_places(places: [Place], round: Round) -> Bool {
  (every place in places { place.is_right_for(round) })
    and every list, share in round.sharing.shares {
      every divisor in 1..=min(round.seats_of(list) + 1, share.divisors.size()) {
        share.votes == 0
          or any place in places { place.list == list and place.quotient.divisor == divisor }
      }
    }
}

fn places_of(round: Round) -> List<Place> {
  claim are_the_places(result, round)

  var places = List<Place>()
  for list, share in round.sharing.shares {
    if share.votes == 0 { continue }
    for divisor in 1..=min(round.seats(list) + 1, share.divisors.size()) {
      quotient = Quotient { votes: share.votes, divisor }
      places.push(Place { list, quotient, is_seat: divisor <= round.seats(list) })
    }
  }

  places
}

pub fn highest_quotients(count: Count, outcome: Outcome) -> List<Place> {
  proved require count.has_outcome(outcome)

  claim are_the_places(result, outcome.council.winning)

  // The highest come first, and no seat comes after a quotient that lost.
  claim every i in 0..result.size {
    every j in 0..i { result[j].quotient.is_at_least(result[i].quotient) }
  }

  claim every i in 0..result.size {
    every j in 0..i { result[j].is_seat or not result[i].is_seat }
  }

  places = ranked(places_of(outcome.council.winning))
  prove every won in places {
    every lost in places {
      if won.is_seat and not lost.is_seat { won.quotient.is_at_least(lost.quotient) }
    }
  } by {
    seats_rank_first(count, outcome, won, lost)
  }

  places
}

fn ranked(take places: List<Place>) -> List<Place> {
  proved require every place in places { place.quotient.divisor <= max_seats + 2 }

  claim every place in result { (old places).has(place) }
  claim every place in old places { result.has(place) }
  claim every i in 0..result.size {
    every j in 0..i { not result[i].outranks(result[j]) }
  }

  prove is_strict_weak_order(places, (a, b) => a.outranks(b))
  places.sort_with((a, b) => a.outranks(b))
  places
}
