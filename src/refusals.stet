// Why a season can't be opened even though its sheets were read, and the words for that.
import ./settlement { BrokenLimit }

pub type TooLarge = shares | holder(Text)

TooLarge is Shown {
  fn text(self) -> Text {
    match self {
      :shares => "the shares are too large to add up"
      :holder(name) => "the kilograms of holder \"{name}\" are too large to add up"
    }
  }
}

// Why an account that's marked can't be closed.
pub type Obstacle = shares | overrun(i128)

pub type Reason = broken_limit(BrokenLimit) | cannot_close(Obstacle)

// A holder who keeps the season from opening.
pub data Refusal { holder: Text, reason: Reason }

fn Reason.wording(self) -> Text {
  match self {
    :broken_limit(:leased_out(kg)) =>
      "leases out {kg} kg more than their allocation and their leases in"
    :broken_limit(:debt_out(kg)) =>
      "hands over {kg} kg more debt than their overrun and the debt they take over"
    :broken_limit(:debt_in_without_shares(kg)) =>
      "has 0 shares, but takes over {kg} kg more debt than they hand over"
    :cannot_close(:shares) => "can't be closed, since they still have shares"
    :cannot_close(:overrun(kg)) => "can't be closed, since they still owe an overrun of {kg} kg"
  }
}

Refusal is Shown {
  fn text(self) -> Text { "holder \"{@holder}\" {@reason.wording()}" }
}

// The sheet that staff have to correct.
pub fn Refusal.file(self) -> Text {
  match @reason {
    :broken_limit(_) => "transfers.csv"
    :cannot_close(_) => "holders.csv"
  }
}
