// What an auction has to announce. `State.rules` proves it of every change.
part of state

// The auction has a copy of each of today's meters, and its zones' normal use adds up from them.
spec fn State.counts_every_meter(self, id: Str) -> Bool {
  @loads.row(id) is some(posted)
    and is_survey_of(posted, @meters.entries().map(((_, meter)) => meter))
    and every name: Text {
      if @meters.has(name) { @posted_meters.row((id, name)) == @meters.row(name) }
    }
}
