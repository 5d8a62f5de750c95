// The people who stand on the lists.
import unicode
import ./count { Name }
import ./names

// One who `is_marked` is of the minority gender. That's written as a closing *, so no name ends in
// one.
pub data Candidate { name: Name, is_marked: Bool = false } where not name.ends_with("*")

// One list's candidates, in ballot order.
pub type Slate = List<Candidate>

pub fn Candidate.label(self) -> Text { "{@name}{if @is_marked { "*" } else { "" }}" }

// Two candidates in a journal are the same person if this is the same. It's what the first version
// with candidates compared, and it can't get stricter, since that version's counts have to open.
pub fn saved_key(candidate: Candidate) -> Text {
  claim never panics
  claim terminates

  unicode.name_key(candidate.name.replace("*", ""))
}

// When a list is entered, two candidates are also the same person if this is the same.
pub fn new_key(candidate: Candidate) -> Text {
  claim never panics
  claim terminates

  names.key(candidate.name.replace("*", ""))
}

// Whether this slate can replace the one at `list`, and share no key within it or with another.
pub spec fn fits_in(
  slates: [Slate],
  list: Int,
  slate: [Candidate],
  key: fn(Candidate) -> Text,
) -> Bool {
  every at in 0..slate.size {
    (every earlier in 0..at { key(slate[earlier]) != key(slate[at]) })
      and not stands_elsewhere(slates, list, key(slate[at]), key)
  }
}

spec fn stands_elsewhere(
  slates: [Slate],
  list: Int,
  wanted: Text,
  key: fn(Candidate) -> Text,
) -> Bool {
  any other in 0..slates.size {
    other != list and any candidate in slates[other] { key(candidate) == wanted }
  }
}

// Returns the first name in the slate that's also earlier in it, or on a list other than `list`.
pub fn repeated_name(
  slates: [Slate],
  list: Size,
  slate: [Candidate],
  key: fn(Candidate) -> Text,
) -> Name? {
  claim never panics
  claim terminates
  claim (result is none) == fits_in(slates, list, slate, key)

  var seen = keys_elsewhere(slates, list, key)
  for at, candidate in slate {
    invariant fits_in(slates, list, slate[..at], key)
    invariant every wanted: Text {
      seen.has(wanted)
        == (stands_elsewhere(slates, list, wanted, key)
          or any i in 0..at { key(slate[i]) == wanted })
    }

    if not seen.add(key(candidate)) { return candidate.name }
  }

  none
}

fn keys_elsewhere(slates: [Slate], list: Size, key: fn(Candidate) -> Text) -> Set<Text> {
  claim every wanted: Text {
    result.has(wanted) == stands_elsewhere(slates, list, wanted, key)
  }

  var keys = Set<Text>()
  for other, slate in slates {
    if other == list { continue }
    for candidate in slate { keys.add(key(candidate)) }
  }

  keys
}
