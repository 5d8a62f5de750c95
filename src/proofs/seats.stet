// The steps that prove `share_seats`.
part of seats

// So each round gives out a seat, and the sharing ends.
proof fn some_list_leads(shares: [Share]) {
  require shares.size > 0

  claim any a in shares {
    every b in shares { is_as_close(a, b) }
  }

  if shares.size > 1 {
    rest = shares[..shares.size - 1]
    some_list_leads(rest)
  }
}
