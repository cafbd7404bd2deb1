// The rules that each router follows. A router has no clock or socket of its own. Its driver
// passes on packets and changes to its links, and then calls `poll` for the packets to send. It
// also polls at `next_deadline`.
import ./link_map { Boot, Cost, Description, LinkMap, RouterId, Version }
import ./neighbor { Interface, Neighbor }
import ./protocol { Advert, Packet, Sender, Timers }
import ./routes { Table }
import ./topology { Topology }

pub data Outgoing { to: RouterId, packet: Packet }

pub type Router {
  pub readonly id: RouterId,
  pub readonly boot: Boot,
  pub readonly map: LinkMap,
  timers: Timers,
  neighbors: Map<RouterId, Neighbor>,
  greet_at: Duration,
  refresh_at: Duration,
}
  // What a router's map says about the router itself is always its own word, from this boot.
  claim @map.version_of(@id) is some(own) and own.boot == @boot
  claim every to, _ in @map.held[@id].description.links { @neighbors.has(to) }
  claim every method except [set_cost] {
    every to: RouterId { @cost_to(to) == (old self).cost_to(to) }
  }

  claim every method except [receive, handle, lose_carrier, poll, give_up_on_silent] {
    every to: RouterId { @has_caught_up_with(to) == (old self).has_caught_up_with(to) }
  }

  claim every method { link_map.is_revision_of(@map, old @map) }
  // In one boot, a number is never used for two different descriptions.
  claim every method {
    @id == old @id
      and @boot == old @boot
      and (@number() > (old self).number() or identical(@map.held[@id], (old @map).held[@id]))
  }

  // Only aging drops a description, and nothing takes one back to a lower number.
  claim every method except [poll, age_out] { link_map.has_only_learned(@map, old @map) }

pub spec fn Router.has_caught_up_with(self, neighbor: RouterId) -> Bool {
  @neighbors.has(neighbor) and @neighbors[neighbor].is_caught_up()
}

pub spec fn Router.cost_to(self, neighbor: RouterId) -> Cost? {
  (try @neighbors.get(neighbor)).interface.cost
}

// The router's own description lists exactly the neighbors that it has caught up with, at their
// present costs.
pub spec fn Router.is_described(self) -> Bool {
  every to: RouterId {
    link_map.advertised_cost(@map, @id, to)
      == if @has_caught_up_with(to) { @cost_to(to) } else { none }
  }
}

// A router that has just started, and remembers nothing.
pub fn Router.new(
  id: RouterId,
  boot: Boot,
  interfaces: [Interface],
  timers: Timers,
  now: Duration,
) -> Router {
  claim result.id == id
  claim result.is_described() and every to: RouterId { not result.has_caught_up_with(to) }

  var map = LinkMap.new()
  first = Description { version: Version { origin: id, number: 1, boot }, links: Map() }
  _ = map.learn(Frozen.of(first), now + timers.max_age)

  neighbors = Map.of(interfaces, interface => (interface.neighbor, Neighbor.new(interface, boot)))
  Router { id, boot, map, timers, neighbors, greet_at: now, refresh_at: now + timers.refresh }
}

pub fn Router.table(self) -> Table {
  claim routes.is_table_for(Topology.of(@map), @id, result)

  routes.table_for(Topology.of(@map), @id)
}

pub fn Router.receive(edit self, from: Sender, packet: Packet, now: Duration) {
  // If the packet lists or carries a description from before this router restarted, the router's
  // own now has a higher number.
  claim every met: Version {
    if shows(packet, met) and met.origin == @id and met.boot != @boot { @number() > met.number }
  }

  claim every to: RouterId {
    if @has_caught_up_with(to) and not (old self).has_caught_up_with(to) {
      to == from.id and (old self).can_finish_catching_up(packet)
    }
  }

  claim has_learned_only_from(packet.adverts(), self, old self, now)

  if @neighbors[from.id].admit(from, packet, now, @timers) { @handle(from.id, packet, now) }
  former = packet.held_versions().filter(met => met.origin == @id and met.boot != @boot)
  if former.max_by(met => met.number) is some(met) and met.number >= @number() {
    @issue(met.number + 1, now)
  }
}

spec fn shows(packet: Packet, version: Version) -> Bool {
  match packet {
    :inventory(_, listed) | :inventory_reply(_, listed) => listed.has(version)
    :update(adverts) | :answer(_, adverts) => any advert in adverts {
      advert.description.version == version
    }
    else => false
  }
}

// What's new about other routers came in one of these adverts, and lasts just as long as that says.
spec fn has_learned_only_from(
  adverts: [Advert],
  after: Router,
  before: Router,
  now: Duration,
) -> Bool {
  every origin, entry in after.map.held {
    origin == after.id
      or identical(before.map.held.get(origin), some(entry))
      or any advert in adverts {
        identical(entry.description, advert.description)
          and entry.expires_at == now + advert.lifetime
      }
  }
}

// Whether this is an answer to a request, or a reply whose inventory leaves nothing to request.
spec fn Router.can_finish_catching_up(self, packet: Packet) -> Bool {
  match packet {
    :answer(_, _) => true
    :inventory_reply(_, listed) => every version in listed {
      version.origin == @id or not @map.lacks(version)
    }
    else => false
  }
}

fn Router.handle(edit self, from: RouterId, packet: Packet, now: Duration) {
  claim every to: RouterId {
    if @has_caught_up_with(to) and not (old self).has_caught_up_with(to) {
      to == from and (old self).can_finish_catching_up(packet)
    }
  }

  claim has_learned_only_from(packet.adverts(), self, old self, now)

  edit neighbor = @neighbors[from]
  if packet is not :hello(_) and not neighbor.is_two_way() { return }

  match packet {
    :hello(hears_you) => neighbor.hear_hello(hears_you, now, @timers)
    :inventory(ticket, versions) => {
      neighbor.reply(:inventory_reply(ticket, @map.inventory()))
      @request_newer(from, versions)
    }
    :inventory_reply(ticket, versions) => {
      @request_newer(from, versions)
      @neighbors[from].hear_inventory_reply(ticket)
    }
    :request(versions) => neighbor.hear_request(versions, @map, now)
    :answer(requested, adverts) => {
      neighbor.hear_answer(requested)
      for advert in adverts { @consider(from, advert, now) }
    }
    :update(adverts) => {
      neighbor.reply(:acknowledgment(packet.held_versions()))
      for advert in adverts { @consider(from, advert, now) }
    }
    :acknowledgment(versions) => neighbor.hear_acknowledgment(versions, @map)
  }
}

pub fn Router.lose_carrier(edit self, neighbor: RouterId) {
  claim every to: RouterId {
    @has_caught_up_with(to) == ((old self).has_caught_up_with(to) and to != neighbor)
  }

  @neighbors[neighbor].give_up()
}

pub fn Router.regain_carrier(edit self, neighbor: RouterId) { @neighbors[neighbor].greet() }

pub fn Router.set_cost(edit self, neighbor: RouterId, cost: Cost) {
  claim every to: RouterId {
    @cost_to(to) == if to == neighbor { some(cost) } else { (old self).cost_to(to) }
  }

  @neighbors[neighbor].set_cost(cost)
}

// Runs the timers that are due, and returns the packets to send now.
pub fn Router.poll(edit self, now: Duration) -> List<Outgoing> {
  claim @is_described()
  claim link_map.has_only_aged(@map, old @map, now, @id)
  claim has_lost_just_the_silent(self, old self, now)

  @give_up_on_silent(now)
  if @greet_at <= now { @greet(now) }
  if @refresh_at <= now or @is_description_stale() { @issue(@number() + 1, now) }
  @age_out(now)
  @take_outgoing(now)
}

spec fn has_lost_just_the_silent(after: Router, before: Router, now: Duration) -> Bool {
  every to: RouterId {
    after.has_caught_up_with(to)
      == (before.has_caught_up_with(to) and not before.neighbors[to].is_silent_at(now))
  }
}

fn Router.give_up_on_silent(edit self, now: Duration) {
  claim has_lost_just_the_silent(self, old self, now)

  for _, edit neighbor in @neighbors {
    invariant every to, before in old @neighbors {
      @neighbors.has(to)
        and if _rest.has(to) {
          identical(@neighbors[to], before)
        } else {
          @neighbors[to].is_caught_up() == (before.is_caught_up() and not before.is_silent_at(now))
        }
    }

    neighbor.give_up_if_silent(now)
  }
}

fn Router.greet(edit self, now: Duration) {
  for _, edit neighbor in @neighbors { neighbor.greet() }
  @greet_at = now + @timers.hello
}

fn Router.take_outgoing(edit self, now: Duration) -> List<Outgoing> {
  var outgoing = List<Outgoing>()
  for to, edit neighbor in @neighbors {
    for packet in take neighbor.take_packets(@map, now, @timers) {
      outgoing.push(Outgoing { to, packet })
    }
  }

  outgoing
}

// When to poll next, if nothing happens sooner.
pub fn Router.next_deadline(self) -> Duration {
  claim result <= @refresh_at and every _, entry in @map.held { result <= entry.expires_at }
  claim result == @greet_at
    or result == @refresh_at
    or result == @map.next_expiry
    or any _, neighbor in @neighbors { result == neighbor.next_deadline() }

  var deadline = min(@greet_at, @refresh_at)
  if @map.next_expiry is some(time) { deadline = min(deadline, time) }
  for _, neighbor in @neighbors {
    if neighbor.next_deadline() is some(time) { deadline = min(deadline, time) }
  }

  deadline
}

fn Router.request_newer(edit self, from: RouterId, inventory: [Version]) {
  proved require @neighbors.has(from) and @neighbors[from].is_two_way()

  claim identical(@map, old @map)
  claim every version in inventory {
    version.origin == @id or not @map.lacks(version) or @neighbors[from].is_waiting_for(version)
  }

  for version in inventory {
    if version.origin != @id and @map.lacks(version) { @neighbors[from].want(version) }
  }
}

// Whether this description is news: taking it in would change the links or costs on the map as it
// is now. A refresh is newer than the map's copy, but it isn't news.
pub fn Router.would_change_map(self, advert: Advert) -> Bool {
  @may_learn(advert)
    and @map.lacks(advert.description.version)
    and not @map.agrees_with(advert.description)
}

fn Router.may_learn(self, advert: Advert) -> Bool {
  advert.description.version.origin != @id and advert.lifetime > 0s
}

// Passes on a description that the map lacked, and corrects the sender if it's out of date.
fn Router.consider(edit self, from: RouterId, advert: Advert, now: Duration) {
  claim has_learned_only_from([advert], self, old self, now)
  claim link_map.has_same_links(@map, old @map) == not (old self).would_change_map(advert)

  version = advert.description.version
  if @may_learn(advert) and @map.learn(advert.description, now + advert.lifetime) {
    for id, edit neighbor in @neighbors {
      if id != from { neighbor.flood(version.origin) }
    }
  }

  known = @map.version_of(version.origin) else return
  if known == version {
    @neighbors[from].stop_flooding(version.origin)
  } else if known.is_newer_than(version) {
    @neighbors[from].flood(version.origin)
  }
}

// A description from before a restart can hide a live one with a lower number, and age out before
// its origin meets it. So the router asks its neighbors what they have in place of each.
fn Router.age_out(edit self, now: Duration) {
  claim identical(@map.held[@id], (old @map).held[@id])
  claim link_map.has_only_aged(@map, old @map, now, @id)

  for version in @map.age_out(now, @id) {
    for _, edit neighbor in @neighbors {
      neighbor.stop_flooding(version.origin)
      neighbor.want(version)
    }
  }
}

fn Router.own(self) -> read Description { @map.held[@id].description.value }

// The number of this router's latest description.
pub fn Router.number(self) -> Int { @own().version.number }

fn Router.is_description_stale(self) -> Bool {
  claim result == not @is_described()

  links = @own().links
  @neighbors.any((id, neighbor) => links.get(id) != neighbor.advertised_cost())
}

// Describes this router's links as they are now.
fn Router.issue(edit self, number: Int, now: Duration) {
  proved require number > @number()

  claim @number() == number and @is_described()
  claim @map.held[@id].expires_at == now + @timers.max_age and @refresh_at == now + @timers.refresh
  claim every other: RouterId {
    other == @id or identical(@map.held.get(other), (old @map).held.get(other))
  }

  var links = Map<RouterId, Cost>()
  for id, neighbor in @neighbors {
    invariant every to: RouterId {
      links.get(to)
        == if @has_caught_up_with(to) and not _rest.has(to) { @cost_to(to) } else { none }
    }

    if neighbor.advertised_cost() is some(cost) { links[id] = cost }
  }

  description = Description { version: Version { origin: @id, number, boot: @boot }, links }
  _ = @map.learn(Frozen.of(description), now + @timers.max_age)
  @refresh_at = now + @timers.refresh
  for _, edit neighbor in @neighbors { neighbor.flood(@id) }
}
