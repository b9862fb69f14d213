// Runs random requests against the real code and against a slow model. The model is written from
// SPEC.md and README.md, calls none of the real code, and only sees the lines that a client would.
import random
import ./areas { Area }
import ./helpers { ask }
import ./mirror { Mirror }
import ./replies
import ./state { State }

data Site { x: Int, y: Int, power: Int, channel: Int, identity: Int }

type Sites = Map<Text, Site>

// What a proposal expects to find under each name that it changes, and what it leaves there.
data Offer { expected: List<(Text, Site?)>, changed: Sites }

type Model { sites: Sites = Map(), frozen: Set<Text> = Set(), offers: Map<Int, Offer> = Map() }

// ## The rules

fn are_neighbors(sites: Sites, first: Str, second: Str) -> Bool {
  (a, b) = (sites[first], sites[second])
  reaches = Map.of_pairs([(0, 100.0), (10, 200.0)])
  distance = F64((a.x - b.x).pow(2) + (a.y - b.y).pow(2)).sqrt()
  first != second and a.channel == b.channel and distance < reaches[a.power] + reaches[b.power]
}

fn are_within_two_hops(sites: Sites, a: Str, b: Str) -> Bool {
  are_neighbors(sites, a, b)
    or sites.any((hub, _) => are_neighbors(sites, a, hub) and are_neighbors(sites, hub, b))
}

fn clashing_pairs(sites: Sites) -> List<(Text, Text)> {
  var pairs = List<(Text, Text)>()
  for a, first in sites {
    for b, second in sites {
      if a < b and first.identity == second.identity and are_within_two_hops(sites, a, b) {
        pairs.push((a, b))
      }
    }
  }

  pairs
}

// Tries every set of cells that leaves out the fixed ones. There are always identities to spare.
fn fewest_renumberings(sites: Sites, fixed: Set<Text>) -> Int? {
  pairs = clashing_pairs(sites)
  var choices: List<List<Text>> = [[]]
  for name, _ in sites {
    if not fixed.has(name) { choices += choices.map(choice => choice + [name]) }
  }

  repairs = choices.filter(choice => pairs.all(((a, b)) => choice.has(a) or choice.has(b)))
  repairs.map(choice => choice.size).min()
}

// ## What each request should do

fn numbers(words: [Str]) -> List<Int> {
  words.map(word => word.to_int() else panic("not a number"))
}

fn site_from(words: [Str]) -> Site {
  values = numbers(words[..5])
  Site { x: values[0], y: values[1], power: values[2], channel: values[3], identity: values[4] }
}

fn Model.check_edit(edit self, name: Str, site: Site, is_pinned: Bool, reply: Str) {
  if @frozen.has(name) and @sites[name].identity != site.identity {
    expect reply == "ERR frozen {name}"
    return
  }

  var sites = copy @sites, fixed = copy @frozen
  sites[name] = site
  if is_pinned { fixed.add(name) }
  pairs = clashing_pairs(sites)
  if pairs.is_empty() {
    expect reply.starts_with("OK ")
    @sites = sites
    return
  }

  // Each clash that's shown is real, and each cell in a clash is shown.
  lines = reply.lines().map(line => line.words().list())
  shown = lines.filter(words => words[0] == "CLASH").map(words => words[2..4].sorted())
  expect shown.all(pair => pairs.any(((a, b)) => a == pair[0] and b == pair[1]))
  for (a, b) in pairs {
    expect shown.any(pair => pair.has(a)) and shown.any(pair => pair.has(b))
  }

  verdict = lines[lines.size - 1]
  fewest = fewest_renumberings(sites, fixed) else {
    expect verdict[..2] == ["ERR", "frozen"] and @frozen.has(verdict[2])
    return
  }

  expect verdict[0] == "HELD"
  renumberings = lines.filter(words => words[0] == "RENUMBER")
  expect renumberings.size == fewest
  var offer = Offer { expected: [(name, @sites.get(name))], changed: Map() }
  offer.changed[name] = site
  for words in renumberings {
    expect not fixed.has(words[1])
    sites[words[1]].identity = numbers(words[2..])[0]
    offer.expected.push((words[1], @sites.get(words[1])))
    offer.changed[words[1]] = sites[words[1]]
  }

  expect clashing_pairs(sites).is_empty()
  @offers[numbers(verdict[1..])[0]] = offer
  if @offers.size > 20 { @offers.swap_remove(@offers.keys().sorted()[0]) }
}

fn Model.check_accept(edit self, id: Int, reply: Str) {
  offer = copy @offers[id]
  var sites = copy @sites
  for name, site in offer.changed { sites[name] = site }

  is_allowed = offer.expected.all(((name, site)) => @sites.get(name) == site)
    and @frozen.all(name => sites[name].identity == @sites[name].identity)
    and clashing_pairs(sites).is_empty()
  expect reply.starts_with("OK ") == is_allowed
  if is_allowed {
    @sites = sites
    @offers.swap_remove(id)
  }
}

// The world is small, with few names and identities, so that cells often meet.
fn Model.try_random_request(edit self, edit state: State, edit rng: random.Rng) {
  name = "c{rng.below(7)}"
  (x, y, identity) = (50 * rng.below(16), 50 * rng.below(4), rng.below(3))
  site = copy @sites.get(name) else {
    reply = ask(edit state, "ADD {name} {x} {y} 0 1 {identity}")
    return @check_edit(name, Site { x, y, power: 0, channel: 1, identity }, true, reply)
  }

  match rng.below(12) {
    0..=2 => @check_edit(name, Site { ..site, x, y }, false, ask(edit state, "MOVE {name} {x} {y}"))
    3 => {
      power = 10 - site.power
      @check_edit(name, Site { ..site, power }, false, ask(edit state, "POWER {name} {power}"))
    }
    4 => {
      channel = 1 + rng.below(4) / 3
      @check_edit(name, Site { ..site, channel }, false, ask(edit state, "TUNE {name} {channel}"))
    }
    5 | 6 => @check_edit(
      name,
      Site { ..site, identity },
      true,
      ask(edit state, "NUMBER {name} {identity}"),
    )
    7 => {
      expect ask(edit state, "REMOVE {name}").starts_with("OK ") == not @frozen.has(name)
      if not @frozen.has(name) { @sites.swap_remove(name) }
    }
    8 => {
      request = if @frozen.has(name) { "THAW {name}" } else { "FREEZE {name} t" }
      expect ask(edit state, request).starts_with("OK ")
      if not @frozen.add(name) { @frozen.swap_remove(name) }
    }
    else => if rng.choice(@offers.keys().sorted().last_items(3)) is some(id) {
      @check_accept(id, ask(edit state, "ACCEPT {id}"))
      if @offers.has(id) {
        expect ask(edit state, "REJECT {id}").starts_with("OK ")
        @offers.swap_remove(id)
      }
    }
  }
}

// ## Mirrors

// Returns each cell that a mirror of the area should have, and whether it's frozen.
fn Model.view(self, area: Area) -> Map<Text, (Site, Bool)> {
  inside = @sites.keys().filter(name => {
    area.west <= @sites[name].x <= area.east and area.south <= @sites[name].y <= area.north
  })

  names = @sites.keys().filter(name => {
    inside.any(other => other == name or are_within_two_hops(@sites, other, name))
  })

  Map.of(names, name => (name, (@sites[name], @frozen.has(name))))
}

type Viewer { area: Area, mirror: Mirror, cells: Map<Text, (Site, Bool)> = Map() }

fn Viewer.new(area: Area) -> Viewer { Viewer { area, mirror: Mirror(area) } }

fn Viewer.check_step(edit self, state: State, model: Model) {
  if @mirror.catch_up(state) is some(step) {
    for line in replies.step(step).lines() {
      words = line.words().list()
      match words {
        ["CELL", name, ..] => @cells[name] = (site_from(words[2..]), words.has("frozen"))
        ["GONE", "CELL", name] => expect @cells.swap_remove(name) is not none
        else => {}
      }
    }
  }

  expect @cells == model.view(@area)
}

test "replies and mirrors agree with the model" (seed: u32) {
  var rng = random.new(u64(seed)), state = State.new(), model = Model {}
  var everything = Viewer(Area { west: 0, south: 0, east: 1_000, north: 1_000 })
  var corner = Viewer(Area { west: 0, south: 50, east: 150, north: 150 })
  for _ in 0..100 {
    model.try_random_request(edit state, edit rng)
    everything.check_step(state, model)
    if rng.below(2) == 0 { corner.check_step(state, model) }  // This one often falls behind.
  }
}
