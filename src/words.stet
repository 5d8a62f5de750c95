// The wording that the screen and the count record share.
import ./count { Tally }

pub fn balance(tally: Tally, box: Int) -> Text {
  "{tally.votes.sum()} valid + {tally.invalid} invalid + {tally.unsettled} unsettled = {box} in the box"
}
