// The people who stand on the lists.
import unicode
import ./count { Name }

// One who `is_marked` is of the minority gender. That's written as a closing *, so no name ends in
// one.
pub data Candidate { name: Name, is_marked: Bool = false } where not name.ends_with("*")

// One list's candidates, in ballot order.
pub type Slate = List<Candidate>

pub fn Candidate.label(self) -> Text { "{@name}{if @is_marked { "*" } else { "" }}" }

// Two candidates with the same key are taken for the same person.
pub fn Candidate.key(self) -> Text {
  claim never panics
  claim terminates

  unicode.name_key(@name.replace("*", ""))
}

// Whether this slate can replace the one at `list` with nobody standing twice.
pub spec fn fits_in(slates: [Slate], list: Int, slate: [Candidate]) -> Bool {
  every at in 0..slate.size {
    (every earlier in 0..at { slate[earlier].key() != slate[at].key() })
      and not stands_elsewhere(slates, list, slate[at].key())
  }
}

spec fn stands_elsewhere(slates: [Slate], list: Int, key: Text) -> Bool {
  any other in 0..slates.size {
    other != list and any candidate in slates[other] { candidate.key() == key }
  }
}

// Returns the first name in the slate that's also earlier in it, or on a list other than `list`.
pub fn repeated_name(slates: [Slate], list: Size, slate: [Candidate]) -> Name? {
  claim never panics
  claim terminates
  claim (result is none) == fits_in(slates, list, slate)

  var seen = keys_elsewhere(slates, list)
  for at, candidate in slate {
    invariant fits_in(slates, list, slate[..at])
    invariant every key: Text {
      seen.has(key)
        == (stands_elsewhere(slates, list, key) or any i in 0..at { slate[i].key() == key })
    }

    if not seen.add(candidate.key()) { return candidate.name }
  }

  none
}

fn keys_elsewhere(slates: [Slate], list: Size) -> Set<Text> {
  claim every key: Text { result.has(key) == stands_elsewhere(slates, list, key) }

  var keys = Set<Text>()
  for other, slate in slates {
    if other == list { continue }
    for candidate in slate { keys.add(candidate.key()) }
  }

  keys
}
