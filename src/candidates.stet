// The people who stand on the lists.
import unicode
import ./count { Name }
import ./names

// One who `is_marked` is of the minority gender. That's written as a closing *, so no name ends in
// one.
pub data Candidate { name: Name, is_marked: Bool = false } where not name.ends_with("*")

// One list's candidates, in ballot order.
pub type Slate = List<Candidate>

pub fn Candidate.label(self) -> Text { "{@name}{if @is_marked { "*" } else { "" }}" }

// Journals that were written under the `earlier` rules for names still have to open. So those are
// all that a count is held to, and a list has to meet the `current` ones when it's saved.
pub type NameRules = earlier | current

// Two candidates with the same key are taken for the same person.
pub fn Candidate.key(self, rules: NameRules) -> Text {
  claim never panics
  claim terminates

  name = @name.replace("*", "")
  match rules {
    :earlier => unicode.name_key(name)
    :current => names.key(name)
  }
}

// Whether this slate can replace the one at `list` with nobody standing twice.
pub spec fn fits_in(slates: [Slate], list: Int, slate: [Candidate], rules: NameRules) -> Bool {
  every at in 0..slate.size {
    (every earlier in 0..at { slate[earlier].key(rules) != slate[at].key(rules) })
      and not stands_elsewhere(slates, list, slate[at].key(rules), rules)
  }
}

spec fn stands_elsewhere(slates: [Slate], list: Int, key: Text, rules: NameRules) -> Bool {
  any other in 0..slates.size {
    other != list and any candidate in slates[other] { candidate.key(rules) == key }
  }
}

// Returns the first name in the slate that's also earlier in it, or on a list other than `list`.
pub fn repeated_name(slates: [Slate], list: Size, slate: [Candidate], rules: NameRules) -> Name? {
  claim never panics
  claim terminates
  claim (result is none) == fits_in(slates, list, slate, rules)

  var seen = keys_elsewhere(slates, list, rules)
  for at, candidate in slate {
    invariant fits_in(slates, list, slate[..at], rules)
    invariant every key: Text {
      seen.has(key)
        == (stands_elsewhere(slates, list, key, rules)
          or any i in 0..at { slate[i].key(rules) == key })
    }

    if not seen.add(candidate.key(rules)) { return candidate.name }
  }

  none
}

fn keys_elsewhere(slates: [Slate], list: Size, rules: NameRules) -> Set<Text> {
  claim every key: Text {
    result.has(key) == stands_elsewhere(slates, list, key, rules)
  }

  var keys = Set<Text>()
  for other, slate in slates {
    if other == list { continue }
    for candidate in slate { keys.add(candidate.key(rules)) }
  }

  keys
}
