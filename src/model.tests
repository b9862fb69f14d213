// Runs random requests against the real code and against a slow model. The model is written from
// SPEC.md, NOTES.md and README.md, calls none of the real code, and only sees the lines that a
// client would.
import random
import ./areas { Area }
import ./cells { Coordinate, Name }
import ./helpers { ask, ballast, commit, step_text }
import ./mirror { Mirror }
import ./state { State }

data Site { x: Int, y: Int, power: Int, channel: Int, identity: Int }

type Sites = Map<Text, Site>

data Hold { engineer: Text, test_name: Text }

data Offer {
  author: Text,
  edited: List<(Text, Site?)>,    // The cells that its edits name, before its repair.
  lines: List<Text>,              // As its author was sent them.
  clashing: List<Text>,           // The cells that are in its clashes.
  expected: List<(Text, Site?)>,  // What it expects to find under each name that it changes.
  changed: Map<Text, Site?>,      // What it leaves there.
}

type Model {
  sites: Sites = Map(),
  frozen: Map<Text, Hold> = Map(),
  offers: Map<Int, Offer> = Map(),
  revision: Int = 0,
  max_lines: Int = 1_200_000,  // Of all the offers together.
  backlog_refusals: Int = 0,
}

// ## The rules

fn reach(power: Int) -> Int {
  [100, 107, 115, 123, 132, 141, 152, 162, 174, 187][power % 10] * 2.pow(power / 10)
}

fn are_neighbors(sites: Sites, first: Str, second: Str) -> Bool {
  (a, b) = (sites[first], sites[second])
  distance = F64((a.x - b.x).pow(2) + (a.y - b.y).pow(2)).sqrt()
  first != second and a.channel == b.channel and distance < F64(reach(a.power) + reach(b.power))
}

fn are_within_two_hops(sites: Sites, a: Str, b: Str) -> Bool {
  are_neighbors(sites, a, b)
    or sites.any((hub, _) => are_neighbors(sites, a, hub) and are_neighbors(sites, hub, b))
}

fn clashing_pairs(sites: Sites) -> List<(Text, Text)> {
  var pairs = List<(Text, Text)>()
  for a, first in sites {
    for b, second in sites {
      if a < b and first.identity == second.identity and are_within_two_hops(sites, a, b) {
        pairs.push((a, b))
      }
    }
  }

  pairs
}

// Tries every set of cells that leaves out the fixed ones. There are always identities to spare.
fn fewest_renumberings(sites: Sites, fixed: Set<Text>) -> Int? {
  pairs = clashing_pairs(sites)
  var choices: List<List<Text>> = [[]]
  for name, _ in sites {
    if not fixed.has(name) { choices += choices.map(choice => choice + [name]) }
  }

  repairs = choices.filter(choice => pairs.all(((a, b)) => choice.has(a) or choice.has(b)))
  repairs.map(choice => choice.size).min()
}

// With so few cells, the least used identity is one that no cell on the channel has.
fn lowest_unused(sites: Sites, channel: Int) -> Int {
  var identity = 0
  while sites.any((_, site) => site.channel == channel and site.identity == identity) {
    identity += 1
  }

  identity
}

// ## What each request should do

// Checks that each line is a real clash, and returns the cells that are in them.
fn check_clash_lines(sites: Sites, lines: [Str]) -> List<Text> {
  var clashing = List<Text>()
  for line in lines {
    words = line.words().list()
    ["CLASH", identity, a, b, ..] = words else panic("not a clash: {line}")
    expect a != b and "{sites[a].identity}" == identity and "{sites[b].identity}" == identity
    match words[4..] {
      [] => expect are_neighbors(sites, a, b)
      ["via", hub] => expect are_neighbors(sites, hub, a) and are_neighbors(sites, hub, b)
      else => panic("not a clash: {line}")
    }

    clashing += [a, b]
  }

  clashing
}

fn Site.settings(self) -> Text { "{@x} {@y} {@power} {@channel} {@identity}" }

fn Model.cell_line(self, name: Str) -> Text {
  line = "CELL {name} {@sites[name].settings()}"
  if @frozen.get(name) is some(hold) {
    "{line} frozen {hold.engineer} {hold.test_name}"
  } else {
    line
  }
}

fn Model.check_saved(edit self, reply: Str) {
  @revision += 1
  expect reply == "OK {@revision}"
}

fn Model.check_edit(edit self, engineer: Str, name: Str, site: Site, is_pinned: Bool, reply: Str) {
  if @frozen.has(name) and @sites[name].identity != site.identity {
    expect reply == "ERR frozen {name}"
    return
  }

  var sites = copy @sites, fixed = Set.of(@frozen.keys())
  sites[name] = site
  if is_pinned { fixed.add(name) }
  pairs = clashing_pairs(sites)
  if pairs.is_empty() {
    @check_saved(reply)
    @sites = sites
    return
  }

  lines = reply.lines()
  clash_lines = lines.filter(line => line.starts_with("CLASH "))
  clashing = check_clash_lines(sites, clash_lines)
  expect pairs.all(((a, b)) => clashing.has(a) and clashing.has(b))

  fewest = fewest_renumberings(sites, fixed) else {
    // The cell to blame is frozen, and clashes with another that can't give way.
    stuck = pairs.filter(((a, b)) => fixed.has(a) and fixed.has(b)).flat_map(((a, b)) => [a, b])
    refusals = stuck.filter(cell => @frozen.has(cell)).map(cell => "ERR frozen {cell}")
    expect refusals.any(refusal => reply == "{clash_lines.join("\n")}\n{refusal}")
    return
  }

  if not @has_room(engineer, 1 + clash_lines.size + fewest) {
    return @check_backlog(clash_lines, reply)
  }

  // The edited cell gives way first.
  losers = lines.filter(line => line.starts_with("RENUMBER ")).map(line => line.words().list()[1])
  expect losers.size == fewest and losers.all(loser => not fixed.has(loser))
  expect losers.has(name) == (clashing.has(name) and not fixed.has(name))

  @revision += 1
  var offer = Offer {
    author: engineer,
    edited: [(name, site)],
    lines: ["PROPOSAL {@revision} {engineer} {name} {site.settings()}"],
    clashing,
    expected: [(name, @sites.get(name))],
    changed: Map(),
  }

  offer.changed[name] = site
  for line in clash_lines { offer.lines.push(line) }

  for loser in losers {
    identity = lowest_unused(sites, site.channel)
    sites[loser].identity = identity
    offer.lines.push("RENUMBER {loser} {identity}")
    offer.expected.push((loser, @sites.get(loser)))
    offer.changed[loser] = sites[loser]
  }

  expect clashing_pairs(sites).is_empty()
  @check_held(offer, reply)
}

// Whether a new offer fits, once its author's oldest has closed if they have 20.
fn Model.has_room(self, author: Str, line_count: Int) -> Bool {
  own = @offers.keys().filter(id => @offers[id].author == author).sorted()
  staying = @offers.keys().filter(id => own.size < 20 or id != own[0])
  staying.sum(id => @offers[id].lines.size) + line_count <= @max_lines
}

fn Model.check_backlog(edit self, clash_lines: [Str], reply: Str) {
  @backlog_refusals += 1
  expect reply == "{clash_lines.join("\n")}\nERR backlog"
}

fn Model.check_held(edit self, offer: Offer, reply: Str) {
  expect reply == "{offer.lines.join("\n")}\nHELD {@revision}"
  @offers[@revision] = offer
  own = @offers.keys().filter(id => @offers[id].author == offer.author).sorted()
  if own.size > 20 { @offers.swap_remove(own[0]) }
}

fn Model.check_accept(edit self, id: Int, reply: Str) {
  offer = copy @offers.get(id) else return check_refused(reply, "closed {id}")
  var sites = copy @sites, obstacles = List<Text>()
  for name, site in offer.changed {
    if site is some(it) { sites[name] = it } else { sites.swap_remove(name) }
  }

  for (name, expected) in offer.expected {
    if @sites.get(name) != expected {
      obstacles.push("ERR stale {name}")
    } else if @frozen.has(name) and sites.get(name)?.identity != @sites[name].identity {
      obstacles.push("ERR frozen {name}")
    }
  }

  if not obstacles.is_empty() {
    expect obstacles.has(reply)  // README.md doesn't say which comes first.
  } else if not clashing_pairs(sites).is_empty() {
    shown = reply.strip_suffix("\nERR clash") else panic("not refused for a clash: {reply}")
    expect not check_clash_lines(sites, shown.lines()).is_empty()
  } else {
    @check_saved(reply)
    @sites = sites
    @offers.swap_remove(id)
  }
}

fn check_refused(reply: Str, reason: Str) { expect reply == "ERR {reason}" }

fn Model.check_reject(edit self, id: Int, reply: Str) {
  if @offers.swap_remove(id) is none { return check_refused(reply, "closed {id}") }
  @check_saved(reply)
}

fn Model.check_remove(edit self, name: Str, reply: Str) {
  if @frozen.has(name) { return check_refused(reply, "frozen {name}") }
  @check_saved(reply)
  @sites.swap_remove(name)
}

// The offers are left as they are.
fn Model.check_rename(edit self, engineer: Str, name: Str, new_name: Str, reply: Str) {
  if not @sites.has(name) { return check_refused(reply, "missing {name}") }
  if @sites.has(new_name) { return check_refused(reply, "exists {new_name}") }
  if @frozen.has(name) and @frozen[name].engineer != engineer {
    return check_refused(reply, "frozen {name}")
  }

  @check_saved(reply)
  if @sites.swap_remove(name) is some(site) { @sites[new_name] = site }
  if @frozen.swap_remove(name) is some(hold) { @frozen[new_name] = hold }
}

fn Model.check_freeze(edit self, name: Str, hold: Hold, reply: Str) {
  if @frozen.has(name) { return check_refused(reply, "frozen {name}") }
  @check_saved(reply)
  @frozen[name] = hold
}

fn Model.check_thaw(edit self, engineer: Str, name: Str, reply: Str) {
  hold = @frozen.get(name) else return check_refused(reply, "thawed {name}")
  if hold.engineer != engineer { return check_refused(reply, "frozen {name}") }
  @check_saved(reply)
  @frozen.swap_remove(name)
}

fn Model.check_show(self, name: Str, reply: Str) {
  neighbors = @sites.keys().sorted().filter(other => are_neighbors(@sites, name, other))
  lines = neighbors.map(other => "NEIGHBOR {other} {@sites[other].identity}")
  expect reply == ([@cell_line(name)] + lines + ["OK {@revision}"]).join("\n")
}

// ## What a batch should do

const no_identity = -1

// The network partway through a batch.
type Trial {
  sites: Sites,
  named: Set<Text> = Set(),
  given: Set<Text> = Set(),
  added: List<Text> = [],  // In the order that they were added.
  refusal: Text? = none,   // The first.
}

fn number(word: Str) -> Int { word.to_int() else panic("not a number: {word}") }

fn Trial.make(edit self, line: Str, frozen: [Text]) {
  if @refusal is not none { return }
  words = line.words().list()
  (verb, name, values) = (words[0], words[1], words[2..].map(word => number(word)))
  @named.add(name)
  if @sites.has(name) == (verb == "ADD") {
    @refusal = if verb == "ADD" { "exists {name}" } else { "missing {name}" }
    return
  }

  identity_before = @sites.get(name)?.identity
  match (verb, values[..]) {
    ("ADD", [x, y, power, channel, ..]) => {
      @sites[name] = Site { x, y, power, channel, identity: values.get(4) else no_identity }
      @added.push(name)
    }
    ("MOVE", [x, y]) => @sites[name] = Site { ..@sites[name], x, y }
    ("POWER", [power]) => @sites[name].power = power
    ("TUNE", [channel]) => @sites[name].channel = channel
    ("NUMBER", [identity]) => @sites[name].identity = identity
    ("REMOVE", []) => {
      @sites.swap_remove(name)
      @given.swap_remove(name)
      @added.retain(other => other != name)
    }
    else => panic("not an edit: {line}")
  }

  if verb == "NUMBER" or values.size == 5 { @given.add(name) }
  if frozen.has(name) and @sites.get(name)?.identity != identity_before {
    @refusal = "frozen {name}"
  }
}

fn Model.check_commit(edit self, engineer: Str, trial: Trial, reply: Str) {
  if trial.refusal is some(reason) { return check_refused(reply, reason) }

  var sites = copy trial.sites
  for name in trial.added {
    if sites[name].identity == no_identity {
      sites[name].identity = lowest_unused(sites, sites[name].channel)
    }
  }

  pairs = clashing_pairs(sites)
  if pairs.is_empty() {
    @check_saved(reply)
    @sites = sites
    return
  }

  clash_lines = reply.lines().filter(line => line.starts_with("CLASH "))
  clashing = check_clash_lines(sites, clash_lines)
  expect pairs.all(((a, b)) => clashing.has(a) and clashing.has(b))
  expect Set.of(clashing.chunks(2).map(pair => pair.sorted())).size == clash_lines.size

  fixed = trial.given.union(Set.of(@frozen.keys()))
  stuck = pairs.filter(((a, b)) => fixed.has(a) and fixed.has(b))
  if not stuck.is_empty() {
    blamed = stuck.flat_map(((a, b)) => [a, b]).filter(cell => not trial.given.has(cell))
    reasons: List<Text> = if stuck.any(((a, b)) => trial.given.has(a) and trial.given.has(b)) {
      ["clash"]
    } else {
      blamed.map(cell => "frozen {cell}")
    }

    expect reasons.any(reason => reply == "{clash_lines.join("\n")}\nERR {reason}")
    return
  }

  named = trial.named.keys().sorted()
  edited = named.map(name => (name, sites.get(name)))
  var lines: List<Text> = ["PROPOSAL {@revision + 1} {engineer}"]
  for name in named {
    lines.push(if sites.has(name) { "EDIT {name} {sites[name].settings()}" } else { "DROP {name}" })
  }

  for line in clash_lines { lines.push(line) }

  unnamed = sites.keys().sorted().filter(name => not named.has(name))
  var kept = fixed.keys(), losers = List<Text>()
  for name in (unnamed + named).filter(name => sites.has(name) and not fixed.has(name)) {
    if kept.any(other => pairs.has((name, other)) or pairs.has((other, name))) {
      losers.push(name)
    } else {
      kept.push(name)
    }
  }

  for loser in losers {
    sites[loser].identity = lowest_unused(sites, sites[loser].channel)
    lines.push("RENUMBER {loser} {sites[loser].identity}")
  }

  expect clashing_pairs(sites).is_empty()
  if not @has_room(engineer, lines.size) { return @check_backlog(clash_lines, reply) }

  @revision += 1
  expected = (named + losers).map(name => (name, @sites.get(name)))
  changed = Map.of(named + losers, name => (name, sites.get(name)))
  @check_held(Offer { author: engineer, edited, lines, clashing, expected, changed }, reply)
}

// ## Random requests

const engineers: List<Name> = ["ann", "bo", "cy"]

// Cells stand on a small grid, with few names and identities, so that they often meet. Each run has
// powers within 10 dB of its lowest, and a grid to match.
fn grid_step(lowest_power: Int) -> Int { reach(lowest_power) / 2 }

fn Model.try_random_request(edit self, edit state: State, edit rng: random.Rng, lowest_power: Int) {
  (engineer, name) = (engineers[rng.below(3)], "c{rng.below(7)}")
  step = grid_step(lowest_power)
  (x, y, identity) = (step * (rng.below(16) - 8), step * (rng.below(4) - 2), rng.below(3))
  site = copy @sites.get(name) else {
    if rng.below(4) == 0 {
      verb = ["MOVE {name} 0 0", "REMOVE {name}", "FREEZE {name} t", "THAW {name}"][rng.below(4)]
      return check_refused(ask(edit state, verb, engineer), "missing {name}")
    }

    var added = Site { x, y, power: lowest_power, channel: 1, identity }
    var request = "ADD {name} {added.settings()}"
    if rng.below(4) == 0 {
      added.identity = lowest_unused(@sites, 1)
      request = "ADD {name} {x} {y} {lowest_power} 1"
    }

    reply = ask(edit state, request, engineer)
    return @check_edit(engineer, name, added, true, reply)
  }

  // Mostly one of the latest proposals, and sometimes one that may be closed.
  latest = @offers.keys().sorted().last_items(3) + [rng.below(@revision + 2)]
  id = latest[rng.below(latest.size)]
  match rng.below(20) {
    0..=3 => {
      reply = ask(edit state, "MOVE {name} {x} {y}", engineer)
      @check_edit(engineer, name, Site { ..site, x, y }, false, reply)
    }
    4 | 5 => {
      power = lowest_power + rng.below(11)
      reply = ask(edit state, "POWER {name} {power}", engineer)
      @check_edit(engineer, name, Site { ..site, power }, false, reply)
    }
    6 => {
      channel = 1 + rng.below(4) / 3
      reply = ask(edit state, "TUNE {name} {channel}", engineer)
      @check_edit(engineer, name, Site { ..site, channel }, false, reply)
    }
    7..=9 => {
      reply = ask(edit state, "NUMBER {name} {identity}", engineer)
      @check_edit(engineer, name, Site { ..site, identity }, true, reply)
    }
    10 => @check_remove(name, ask(edit state, "REMOVE {name}", engineer))
    11 => {
      hold = Hold { engineer, test_name: "t{rng.below(2)}" }
      @check_freeze(name, hold, ask(edit state, "FREEZE {name} {hold.test_name}", engineer))
    }
    12 | 13 => @check_thaw(engineer, name, ask(edit state, "THAW {name}", engineer))
    14 => check_refused(ask(edit state, "ADD {name} {x} {y} 0 1", engineer), "exists {name}")
    15 => @check_reject(id, ask(edit state, "REJECT {id}", engineer))
    else => @check_accept(id, ask(edit state, "ACCEPT {id}", engineer))
  }

  if @sites.has(name) { @check_show(name, ask(edit state, "SHOW {name}", engineer)) }
}

// Most edits suit the cell as the earlier ones leave it, or few batches would get to their end.
fn Model.try_random_batch(edit self, edit state: State, edit rng: random.Rng, lowest_power: Int) {
  var trial = Trial { sites: copy @sites }, lines = List<Text>()
  step = grid_step(lowest_power)
  for _ in 0..=rng.below(6) {
    name = "c{rng.below(7)}"
    position = "{step * (rng.below(16) - 8)} {step * (rng.below(4) - 2)}"
    is_add = trial.sites.has(name) == (rng.below(40) == 0)
    line = match (is_add, rng.below(10)) {
      (true, 0..=4) => "ADD {name} {position} {lowest_power} 1"
      (true, _) => "ADD {name} {position} {lowest_power} 1 {rng.below(3)}"
      (false, 0..=3) => "MOVE {name} {position}"
      (false, 4) => "POWER {name} {lowest_power + rng.below(11)}"
      (false, 5) => "TUNE {name} {1 + rng.below(2)}"
      (false, 6 | 7) => "NUMBER {name} {rng.below(3)}"
      (false, _) => "REMOVE {name}"
    }

    trial.make(line, @frozen.keys())
    lines.push(line)
  }

  engineer = engineers[rng.below(3)]
  @check_commit(engineer, trial, commit(edit state, lines, engineer))
}

// Other requests never use the eighth name, so it's often free, and cells often get their own back.
fn Model.try_random_rename(edit self, edit state: State, edit rng: random.Rng) {
  names = @sites.keys() + ["c{rng.below(8)}"]
  (name, new_name) = (names[rng.below(names.size)], "c{rng.below(8)}")
  engineer = engineers[rng.below(3)]
  @check_rename(engineer, name, new_name, ask(edit state, "RENAME {name} {new_name}", engineer))
  if @sites.has(new_name) { @check_show(new_name, ask(edit state, "SHOW {new_name}")) }
}

// ## Mirrors

// What a client has of each cell, and of each proposal by its id, as the lines that it was sent.
data View { cells: Map<Text, Text> = Map(), proposals: Map<Text, List<Text>> = Map() }

fn Site.is_in(self, area: Area) -> Bool {
  area.west <= @x <= area.east and area.south <= @y <= area.north
}

fn Model.would_neighbor(self, name: Str, site: Site, others: [Text]) -> Bool {
  var sites = copy @sites
  sites[name] = site
  others.any(other => are_neighbors(sites, name, other))
}

fn Model.view(self, area: Area) -> View {
  inside = @sites.keys().filter(name => @sites[name].is_in(area))
  names = @sites.keys().filter(name => {
    inside.any(other => other == name or are_within_two_hops(@sites, other, name))
  })

  ids = @offers.keys().filter(id => {
    offer = @offers[id]
    offer.edited.any(((_, site)) => site is some(it) and it.is_in(area))
      or offer.edited.any(((name, _)) => names.has(name))
      or offer.edited.any(((name, site)) => site is some(it) and @would_neighbor(name, it, inside))
      or offer.clashing.any(name => names.has(name))
  })

  View {
    cells: Map.of(names, name => (name, @cell_line(name))),
    proposals: Map.of(ids, id => ("{id}", @offers[id].lines)),
  }
}

// Applies the lines between STEP and END, each of which has to be news.
fn View.apply(edit self, lines: [Str]) {
  var latest = ""
  for line in lines {
    match line.words().list() {
      ["CELL", name, ..] => {
        expect @cells.get(name) != line
        @cells[name] = line
      }
      ["PROPOSAL", id, ..] => {
        expect not @proposals.has(id)
        @proposals[id] = [line]
        latest = id
      }
      ["EDIT" | "DROP" | "CLASH" | "RENUMBER", ..] => @proposals[latest].push(line)
      ["GONE", "CELL", name] => expect @cells.swap_remove(name) is not none
      ["GONE", "PROPOSAL", id] => expect @proposals.swap_remove(id) is not none
      else => panic("not part of a step: {line}")
    }
  }
}

type Viewer { area: Area, mirror: Mirror, view: View = View {}, is_new: Bool = true }

fn Viewer.new(area: Area) -> Viewer { Viewer { area, mirror: Mirror(area) } }

fn Viewer.check_step(edit self, state: State, model: Model) {
  expected = model.view(@area)
  next = @mirror.catch_up(state)
  expect (next is not none) == (@is_new or @view != expected)
  if next is some(step) {
    text = step_text(step)
    lines = text.lines()
    expect lines.first() == "STEP {model.revision}" and lines.last() == "END"
    @view.apply(lines[1..lines.size - 1])
  }

  expect @view == expected
  @is_new = false
}

// This doesn't go by the rule on what concerns a mirror, or by the clashes that a proposal lists.
fn Model.check_clashes_are_seen(self, state: State) {
  offer = @offers.get(@revision) else return
  var sites = copy @sites
  for (name, site) in offer.edited {
    if site is some(it) { sites[name] = it } else { sites.swap_remove(name) }
  }

  pairs = clashing_pairs(sites)
  for name, site in @sites {
    is_involved = sites.has(name) and pairs.any(((a, b)) => {
      name == a or name == b or (are_neighbors(sites, name, a) and are_neighbors(sites, name, b))
    })

    if not is_involved { continue }

    (x, y) = (Coordinate(site.x), Coordinate(site.y))
    var mirror = Mirror(Area { west: x, south: y, east: x, north: y })
    step = mirror.catch_up(state) else panic("there's always a first step")
    expect step_text(step).contains("\nPROPOSAL {@revision} ")
  }
}

test "replies and mirrors agree with the model" (seed: u32) { compare_with_model(seed, false) }

test "they also agree when some of the requests are batches" (seed: u32) {
  compare_with_model(seed, true)
}

test "they also agree when cells are renamed" (seed: u32) {
  compare_with_model(seed, true, has_renames: true)
}

// Each command here copies the ballast, so there's one short run, and no viewers to scan it.
test "replies also agree when proposals have little room" {
  set_time_limit(120s)
  var rng = random.new(1), state = State.new(), model = Model { max_lines: 12 }
  state.proposals.add(-1, ballast(1_200_000 - model.max_lines))
  for _ in 0..40 {
    model.try_random_request(edit state, edit rng, 0)
    model.try_random_batch(edit state, edit rng, 0)
  }

  expect model.backlog_refusals >= 3  // The draws reach the limit.
}

fn compare_with_model(seed: u32, has_batches: Bool, has_renames: Bool = false) {
  var rng = random.new(u64(seed)), state = State.new(), model = Model {}
  lowest_power = rng.below(51)
  step = grid_step(lowest_power)
  var everything = Viewer(Area { west: -50_000, south: -50_000, east: 50_000, north: 50_000 })
  var corner = Viewer(Area { west: -8 * step, south: -step, east: -5 * step, north: step })
  for _ in 0..150 {
    if has_renames and rng.below(4) == 0 {
      model.try_random_rename(edit state, edit rng)
    } else if has_batches and rng.below(3) == 0 {
      model.try_random_batch(edit state, edit rng, lowest_power)
    } else {
      model.try_random_request(edit state, edit rng, lowest_power)
    }

    model.check_clashes_are_seen(state)
    everything.check_step(state, model)
    if rng.below(2) == 0 { corner.check_step(state, model) }  // This one often falls behind.
  }
}
