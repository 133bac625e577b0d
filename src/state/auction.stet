// An auction as it's saved, with its status and its rounds.
part of state

pub type Status = open | closed | settled | canceled | missed

// A void auction shows no results, pays nothing and leaves its time free.
pub fn Status.is_void(self) -> Bool { self is :canceled | :missed }

table Status.of_first_round(self) -> RoundStatus {
  :open               => :open
  :closed or :settled => :closed
  :canceled           => :canceled
  :missed             => :missed
}

// Round 1 goes by `terms` and `status`. Only an auction that has closed gets `later_rounds`.
pub data Auction {
  terms: Terms,
  status: Status,
  later_rounds: List<Round> = [],
  extended_from: Moment? = none,  // the posted end, from the first time that the end is moved
}
  where later_rounds.size < max_rounds,
    later_rounds.is_empty() or status is not :open | :missed,
    if extended_from is some(posted) { terms.starts_at < posted <= terms.ends_at }

// An earlier release didn't keep this, so the end that it saved counts as posted.
pub fn Auction.posted_end(self) -> Moment { @extended_from else @terms.ends_at }

// Rounds are numbered from 1.
pub fn Auction.latest_round(self) -> Int { @later_rounds.size + 1 }

pub fn Auction.round(self, number: Int) -> Round? {
  // Routes and rules both call this, so only these claims would notice a mistake in it.
  claim (result is not none) == (1 <= number <= @later_rounds.size + 1)
  claim if number == 1 {
    result?.closes_at == @terms.closes_at and result?.max_price == @terms.max_price
  }

  claim every i, saved in @later_rounds {
    if number == i + 2 {
      result
        == Round { ..saved, status: if @status is :canceled { :canceled } else { saved.status } }
    }
  }

  if not 1 <= number <= @latest_round() { return none }
  if number == 1 {
    return Round {
      status: @status.of_first_round(),
      closes_at: @terms.closes_at,
      max_price: @terms.max_price,
    }
  }

  later = @later_rounds[number - 2]
  if @status is :canceled { Round { ..later, status: :canceled } } else { later }
}

pub fn Auction.open_round(self) -> Int? {
  // Routes and rules both call this, so only this claim would notice a mistake in it.
  claim result == match @status {
    :open => some(1)
    :closed if @later_rounds.last()?.status == :open => some(@later_rounds.size + 1)
    else => none
  }

  is_open = @status is :open | :closed and @round(@latest_round())?.status == :open
  if is_open { @latest_round() } else { none }
}

// Ends the open round, as closed or missed.
pub fn Auction.end_round(edit self, is_missed: Bool) {
  require @open_round() is not none

  if @status is :open {
    @status = if is_missed { :missed } else { :closed }
  } else {
    @later_rounds[@later_rounds.size - 1].status = if is_missed { :missed } else { :closed }
  }
}
