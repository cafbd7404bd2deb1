// The simulated network. It carries packets between the routers, wakes them for their timers and
// applies the timeline's faults. Time jumps from one moment at which something happens to the next.
import random
import ./link_map { Cost, RouterId }
import ./neighbor { Interface }
import ./protocol { Advert, Packet, Sender, Timers }
import ./reality { Reality }
import ./router { Outgoing, Router }
import ./scenario { Cable, Ends, Event, Fault, Percent, Scenario }

// One direction of a cable.
type Wire {
  cost: Cost,
  delay: Duration,
  jitter: Duration,
  loss: Percent,
  has_carrier: Bool = true,
  works_since: Duration? = 0s,  // none while it's broken
}

type Arrival = packet(from: Sender, Packet) | alarm

// Arrivals at the same time come in the order that they were scheduled.
type Scheduled { time: Duration, order: Int, router: RouterId, arrival: Arrival }

pub type Network {
  pub readonly now: Duration = 0s,
  pub readonly routers: List<Router?>,  // none while it's down
  wires: List<Map<RouterId, Wire>>,     // by sender, and then by receiver
  timers: Timers,
  faults: Deque<Event>,  // those still to come
  agenda: Heap<Scheduled> = Heap(),
  scheduled_count: Int = 0,
  alarms: List<Duration?>,  // for each router, the time of its next alarm on the agenda
  rng: random.Rng,
}
  claim @wires.size == @routers.size
  claim every id, router in @routers { router is not some(running) or running.id == id }

// What happened at one moment. No router outside `involved` has changed.
pub data Step { involved: List<RouterId>, had_fault: Bool, restarted: List<RouterId> }

// A description that's on a cable, and will reach a router unless another fault comes first.
pub data Delivery { time: Duration, receiver: RouterId, advert: Advert }

// What a step may change. Without a fault, that's only what the involved routers know.
pub spec fn is_step(after: Network, before: Network, step: Step) -> Bool {
  is_same_outside(step.involved, after, before)
    and has_only_restarted(step.restarted, after, before)
    and (step.had_fault or (step.restarted.is_empty() and has_only_run(after, before)))
}

spec fn is_same_outside(involved: [RouterId], after: Network, before: Network) -> Bool {
  after.routers.size == before.routers.size and every id, router in after.routers {
    involved.has(id) or identical(router, before.routers[id])
  }
}

// Any other router that's running was running before, so its map's revision can be trusted.
spec fn has_only_restarted(restarted: [RouterId], after: Network, before: Network) -> Bool {
  after.routers.size == before.routers.size and every id, router in after.routers {
    restarted.has(id)
      or router is not some(later)
      or (before.routers[id] is some(earlier) and link_map.is_revision_of(later.map, earlier.map))
  }
}

// The cables are the same, and no router has stopped or started.
spec fn has_only_run(after: Network, before: Network) -> Bool {
  identical(after.wires, before.wires)
    and has_only_restarted([], after, before)
    and every id, router in after.routers { (router is none) == (before.routers[id] is none) }
}

// Whether this says which routers are up, which directions of cables are unbroken, and their costs.
pub spec fn Network.is_as_in(self, reality: Reality) -> Bool {
  reality.is_running.size == @routers.size and every id, router in @routers {
    reality.is_running[id] == (router is not none) and every to: RouterId {
      reality.wires[id].has(to)
          == (@wires[id].get(to) is some(wire) and wire.works_since is not none)
        and (reality.wires[id].get(to) is not some(cost) or cost == @wires[id][to].cost)
    }
  }
}

pub fn Network.has_step_by(self, limit: Duration) -> Bool {
  @next_time() is some(time) and time <= limit
}

// Whether a cable is carrying a description that would change its receiver's present map. A packet
// that has been lost, or is for a router that's down, changes nothing.
pub spec fn Network.is_carrying_news(self) -> Bool {
  any scheduled in @agenda.items() {
    scheduled.arrival is :packet(from, packet)
      and @wires.get(from.id) is some(wires)
      and wires.get(scheduled.router)?.works_since is some(since)
      and since <= from.sent_at
      and @routers.get(scheduled.router) is some(some(receiver))
      and any advert in packet.adverts() { receiver.would_change_map(advert) }
  }
}

spec fn Network.is_described(self, id: RouterId) -> Bool {
  @routers.get(id) is not some(some(router)) or router.is_described()
}

// A network whose routers all start at time zero.
pub fn Network.new(scenario: Scenario, seed: Int) -> Network {
  claim result.now == 0s and every id: RouterId { result.is_described(id) }

  count = scenario.names.size
  var network = Network {
    routers: List.filled_by(count, _ => none),
    wires: List.filled_by(count, _ => Map()),
    timers: scenario.timers,
    faults: Deque(),
    alarms: List.filled_by(count, _ => none),
    rng: random.new(seed),
  }

  for event in scenario.timeline { network.faults.push_back(event) }
  for cable in scenario.cables {
    network.lay_wire(cable.ends, cable.costs.forward, cable)
    network.lay_wire(cable.ends.reversed(), cable.costs.back, cable)
  }

  for id in 0..count {
    network.start(id)
    network.set_alarm(id, 0s)
  }

  network
}

// Goes on to the next moment at which anything happens, unless that's after `limit`. Faults come
// first, then the packets that arrive, and then each router runs its timers and sends.
pub fn Network.step(edit self, limit: Duration) -> Step? {
  claim (result is not none) == (old self).has_step_by(limit)
  claim result is none or @now == (old self).next_time()
  claim if result is some(step) { is_step(self, old self, step) } else { identical(self, old self) }

  // No router is left with a description of itself that's out of date.
  claim every id: RouterId {
    if (old self).is_described(id) { @is_described(id) }
  }

  time = try @next_time()
  if time > limit { return none }
  @now = time

  var involved = Set<RouterId>(), had_fault = false, restarted = List<RouterId>()
  while @faults.first()?.time == time and @faults.pop_front() is some(event) {
    invariant is_step(self, old self, Step { involved: involved.keys(), had_fault, restarted })

    @apply(event.fault)
    involved.extend(event.fault.routers())
    had_fault = true
    if event.fault is :restart(id) { restarted.push(id) }
  }

  while @agenda.peek()?.time == time and @agenda.pop(is_earlier) is some(scheduled) {
    invariant is_step(self, old self, Step { involved: involved.keys(), had_fault, restarted })

    if @arrive(scheduled.router, scheduled.arrival) { involved.add(scheduled.router) }
  }

  for id in involved {
    invariant is_step(self, old self, Step { involved: involved.keys(), had_fault, restarted })
    invariant every done in involved { _rest.has(done) or @is_described(done) }

    @poll(id)
  }

  Step { involved: involved.into_list(), had_fault, restarted }
}

pub fn Network.reality(self) -> Reality {
  claim @is_as_in(result)

  unbroken = @wires.map(wires => {
    Map.of_pairs(wires.filter_map((to, wire) => wire.works_since.map(_ => (to, wire.cost))))
  })

  Reality.new(@routers.map(router => router is not none), unbroken)
}

// Any one of the descriptions on the cables that would change its receiver's map.
pub fn Network.find_news(self) -> Delivery? {
  claim (result is not none) == @is_carrying_news()

  for scheduled in @agenda.unordered() {
    :packet(from, packet) = scheduled.arrival else continue
    if @is_lost(from, scheduled.router) { continue }
    advert = packet.adverts().first_where(each => @is_news(scheduled.router, each)) else continue
    return Delivery { time: scheduled.time, receiver: scheduled.router, advert }
  }

  none
}

// News is a description that would change the links or costs on its receiver's present map.
pub fn Network.is_news(self, receiver: RouterId, advert: Advert) -> Bool {
  @routers[receiver] is some(router) and router.would_change_map(advert)
}

// A break loses whatever is on the wire, even if it's repaired in time.
fn Network.is_lost(self, from: Sender, to: RouterId) -> Bool {
  @wires[from.id][to].works_since is not some(since) or since > from.sent_at
}

fn is_earlier(a: Scheduled, b: Scheduled) -> Bool { (a.time, a.order) < (b.time, b.order) }

fn Network.next_time(self) -> Duration? {
  arrival = @agenda.peek()?.time
  fault = @faults.first()?.time else return arrival
  min(fault, arrival else fault)
}

fn Network.lay_wire(edit self, ends: Ends, cost: Cost, cable: Cable) {
  @wires[ends.from][ends.to] = Wire {
    cost,
    delay: cable.delay,
    jitter: cable.jitter,
    loss: cable.loss,
  }
}

fn Network.start(edit self, id: RouterId) {
  interfaces = @wires[id].map((neighbor, wire) => {
    Interface { neighbor, cost: wire.cost, transit: wire.delay + wire.jitter }
  })

  @routers[id] = Router.new(id, @rng.next(), interfaces, @timers, @now)
}

fn Network.wire(self, ends: Ends) -> edit Wire { @wires[ends.from][ends.to] }

fn Network.apply(edit self, fault: Fault) {
  claim is_same_outside(fault.routers(), self, old self)
  claim has_only_restarted(if fault is :restart(id) { [id] } else { [] }, self, old self)

  match fault {
    :cut(ends) => for each_way in [ends, ends.reversed()] { @cut(each_way) }
    :silence(ends) => for each_way in [ends, ends.reversed()] { @wire(each_way).works_since = none }
    :silence_one_way(ends) => @wire(ends).works_since = none
    :repair(ends) => for each_way in [ends, ends.reversed()] { @repair(each_way) }
    :loss(ends, loss) => for each_way in [ends, ends.reversed()] { @wire(each_way).loss = loss }
    :cost(ends, costs) => {
      @set_cost(ends, costs.forward)
      @set_cost(ends.reversed(), costs.back)
    }
    :crash(id) => @routers[id] = none
    :restart(id) => @start(id)
  }
}

fn Network.cut(edit self, ends: Ends) {
  edit wire = @wire(ends)
  wire.works_since = none
  wire.has_carrier = false
  if edit @routers[ends.from] is some(router) { router.lose_carrier(ends.to) }
}

fn Network.repair(edit self, ends: Ends) {
  now = @now
  edit wire = @wire(ends)
  wire.works_since = wire.works_since else now
  had_carrier = replace(edit wire.has_carrier, true)
  if not had_carrier and edit @routers[ends.from] is some(router) { router.regain_carrier(ends.to) }
}

fn Network.set_cost(edit self, ends: Ends, cost: Cost) {
  @wire(ends).cost = cost
  if edit @routers[ends.from] is some(router) { router.set_cost(ends.to, cost) }
}

// Returns whether the router has to be polled.
fn Network.arrive(edit self, id: RouterId, arrival: Arrival) -> Bool {
  claim has_only_run(self, old self) and is_same_outside([id], self, old self)
  claim result or identical(@routers, old @routers)

  match arrival {
    :alarm => {
      if @alarms[id] != @now { return false }  // An earlier alarm took this one's place.
      @alarms[id] = none
    }
    :packet(from, packet) => {
      if @is_lost(from, id) { return false }
      edit router = @routers[id] else return false
      router.receive(from, packet, @now)
    }
  }

  true
}

fn Network.poll(edit self, id: RouterId) {
  claim has_only_run(self, old self) and is_same_outside([id], self, old self)
  claim @is_described(id)

  edit router = @routers[id] else return
  outgoing = router.poll(@now)
  deadline = router.next_deadline()
  sender = Sender { id, boot: router.boot, sent_at: @now }
  for sent in take outgoing { @send(sender, sent) }
  @set_alarm(id, deadline)
}

fn Network.send(edit self, from: Sender, take outgoing: Outgoing) {
  Outgoing { to, packet } = take outgoing
  wire = @wires[from.id][to]
  if wire.works_since is none or @rng.below(100) < wire.loss { return }
  delay = wire.delay + @rng.between(0, wire.jitter.micros()) * 1us
  @schedule(@now + delay, to, :packet(from, packet))
}

fn Network.set_alarm(edit self, id: RouterId, time: Duration) {
  if @alarms[id] is some(set) and set <= time { return }
  @alarms[id] = time
  @schedule(time, id, :alarm)
}

fn Network.schedule(edit self, time: Duration, router: RouterId, take arrival: Arrival) {
  require time >= @now

  @scheduled_count += 1
  @agenda.push(Scheduled { time, order: @scheduled_count, router, arrival }, is_earlier)
}
