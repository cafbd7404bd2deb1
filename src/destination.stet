// All that's kept about the packets for one router: where they go, the periods that are still open,
// and the totals of the tracked pairs that end there.
import ./flow { Change, Flow }
import ./kept_table { KeptTable }
import ./link_map { RouterId }
import ./outage { Outage, counts_on }
import ./period { Period, are_open, carries_on, has_ended, note_periods, periods_carry_on }
import ./reality { Reality }
import ./ties
import ./trouble { Cause, Traffic }

pub type Destination {
  pub readonly id: RouterId,
  pub readonly flow: Flow,
  pub readonly open: Map<Cause, Period> = Map(),
  pub readonly outages: Map<RouterId, Outage>,  // by source
}
  claim are_open(@open, @id)
  // The open periods, and the totals that are growing, are for the troubles of the last review.
  claim carries_on(@open, @open, @flow.traffic, 0s)
  claim counts_on(@outages, @outages, @flow.traffic, 0s)

pub spec fn Destination.is_blank(self) -> Bool {
  @open.is_empty() and every _, each in @outages { each == Outage.new() }
}

// The periods and the totals have been taken on to this moment, at which this is the traffic.
pub spec fn Destination.has_moved_on(
  self,
  before: Destination,
  traffic: Traffic,
  now: Duration,
) -> Bool {
  carries_on(@open, before.open, traffic, now) and counts_on(@outages, before.outages, traffic, now)
}

// `count` is the number of routers.
pub fn Destination.new(id: RouterId, count: Size, reality: Reality) -> Destination {
  claim result.id == id and result.flow.size() == count and result.is_blank()

  Destination { id, flow: Flow.new(id, count, reality), outages: Map() }
}

// Keeps a total for the packets from this source. Call it before the first review.
pub fn Destination.track(edit self, source: RouterId) {
  proved require @is_blank()

  claim @is_blank() and identical(self, Destination { ..old self, outages: @outages })

  @outages[source] = Outage.new()
}

// Takes in a change to the routers' forwarding or the network. Returns the periods that it ends.
pub fn Destination.review(
  edit self,
  change: Change,
  tables: [KeptTable],
  reality: Reality,
  now: Duration,
) -> List<Period> {
  spec traffic = Traffic { destination: old @id, tables, reality }
  proved require change.covers(@flow.traffic, Traffic { destination: @id, tables, reality })
  proved require @flow.size() == tables.size

  claim @id == old @id and @flow.size() == tables.size and identical(@flow.traffic, traffic)
  claim @has_moved_on(old self, traffic, now)
  claim every period: Period { result.has(period) == has_ended(period, @open, old @open) }

  update = @flow.update(change, @outages.keys(), @id, tables, reality)
  outage.note_troubles(edit @outages, update.troubles, proof_only(traffic), now)

  var ended = note_periods(edit @open, update.troubles, @id, now)
  proof periods_carry_on(@open, old @open, update.troubles, traffic, (old @flow).traffic, now)
  ties.order_ended(edit ended, @open, @flow.hops(), update.former, now)
  ended
}

pub fn Destination.open_periods(self) -> List<Period> {
  claim every period: Period { result.has(period) == (@open.get(period.cause) == period) }

  var periods = @open.values()
  ties.order_open(edit periods, @flow.hops())
  periods
}

// A review would change nothing if no next hop has changed, so it can be left out.
pub proof fn needs_no_review(destination: Destination, traffic: Traffic, now: Duration) {
  require trouble.differ_only_at([], destination.flow.traffic, traffic)

  claim destination.has_moved_on(destination, traffic, now)

  trouble.same_hops_same_troubles(destination.flow.traffic, traffic)
}
