import ./model
import ./samples { mark_of }

// Beyond the last key, there are no entries.
fn named(first: Str, second: Str, rechecks: Str = "") -> (Int, Int)? {
  slip = try find_slip(List.filled_by(first.size, at => {
    Ballot {
      first_pass: mark_of(first.get(at) else '.'),
      second_pass: mark_of(second.get(at) else '.'),
      recheck: mark_of(rechecks.get(at) else '.'),
    }
  }))

  (slip.first, slip.last)
}

test "a paper that's skipped or keyed twice is a slip, in either pass" {
  expect named("121322131231", "12122131231x") == (4, 11)
  expect named("121322131231", "121332213123") == (5, 12)
  expect named("12122131231x", "121322131231") == (6, 12)  // 4 fits no neighbor, and 5 agrees.
  expect named("121332213123", "121322131231") == (5, 11)
}

test "it takes four differences in one unbroken stretch" {
  expect named("121322131231", "1212213") is none
  expect named("121322131231", "12122131") == (4, 8)
  expect named("121322131231", "1212213.231x") is none
  expect named("111111111111", "222222111111") is none
}

test "invalid and doubtful are entries like any other, and a missing one equals nothing" {
  expect named("1xd21xd3", "xd21xd33") == (1, 7)
  expect named("121..121", "21....12") is none
  expect named("1212", "2121") is none  // No stretch goes round the end of the box.
  expect named("", "") is none
}

test "a slip keeps its numbers until its last recheck, whatever that finds" {
  expect named("121322131231", "12122131231x", "...3.21312") == (4, 11)
  expect named("121322131231", "12122131231x", "...3.213.23") == (4, 11)
  expect named("121322131231", "12122131231x", each("...3.213123", "...d.dddddd")) is none
}

test "of several slips, the lowest first number wins, and then the highest last" {
  expect named("123121331232131", "231211331123213") == (1, 5)
  expect named("123121331232131", "231211331123213", "12312") == (10, 15)
  expect named("2121213", "2212121") == (2, 7)
  expect named("3121213", "3212133") == (2, 6)
  expect named("1231231231231", "1123121312312") == (2, 6)
}

fn spelled(bits: Int) -> Text { bits.to_radix(2, 7).replace("0", "2") }

test "every box of seven with two lists follows the model" {
  rechecks = each(".......", "111111.")
  for number in 0..128 * 128 {
    (first, second) = (spelled(number % 128), spelled(number / 128))
    expect (first, second, named(first, second, rechecks))
      == (first, second, model.slip(first, second, rechecks))
  }
}

type Key = Int where 0 <= it < 4
type Mishap = skip | repeat | catch_up | mistype | no_first | no_second

// Passes that were drawn at random would seldom have a slip, so the second copies the first.
test "a box with mishaps follows the model, however many are rechecked" (
  papers: [Key; 24],
  mishaps: List<(u8, Mishap)>,
  rechecked: (u8, u8),
) {
  var first = "", second = "", rechecks = "", shift = 0
  for at, paper in papers {
    here = mishaps.first_items(8).filter(one => one.0 % 24 == at).map(one => one.1)
    if here.has(:skip) { shift = 1 }
    if here.has(:repeat) { shift = -1 }
    if here.has(:catch_up) { shift = 0 }
    seen = papers[(at + shift).floor_mod(24)] + Int(here.has(:mistype))
    first.push(if here.has(:no_first) { '.' } else { "12xd"[paper] })
    second.push(if here.has(:no_first) or here.has(:no_second) { '.' } else { "12xd"[seen % 4] })
    is_rechecked = second[at] != '.'
      and second[at] != first[at]
      and (at < rechecked.0 % 24 or at > 23 - rechecked.1 % 24)
    rechecks.push(if is_rechecked { "12xd"[paper] } else { '.' })
  }

  expect named(first, second, rechecks) == model.slip(first, second, rechecks)
}
