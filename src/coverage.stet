// The distance model. A cell covers a disk, and two cells are neighbors if their disks overlap on
// one channel.
import ./cells { Cell, Name, NamedCell, Power, Signal }

pub type Reach = Int where 100 <= it <= 6_400  // In meters.

// A cell reaches 100 m at 0 dBm, and twice as far for each 10 dB more, which is about how a signal
// fades in a town. These are its reaches at 0 to 9 dBm. With whole numbers, a client can work out
// exactly the same overlaps as the server.
const low_power_reaches: [Int; 10] = [100, 107, 115, 123, 132, 141, 152, 162, 174, 187]

const reaches: List<Reach> =
  List.filled_by(61, power => Reach(low_power_reaches[power % 10] << (power / 10)))

pub fn reach(power: Power) -> Reach { reaches[power] }

// Disks that only touch don't overlap.
pub spec fn disks_overlap(a: Signal, b: Signal) -> Bool {
  opaque
  distance_squared = (a.x - b.x) * (a.x - b.x) + (a.y - b.y) * (a.y - b.y)
  sum_of_reaches = reach(a.power) + reach(b.power)
  a.channel == b.channel and distance_squared < sum_of_reaches * sum_of_reaches
}

pub proof fn overlap_is_mutual() {
  claim every a: Signal, b: Signal { disks_overlap(a, b) == disks_overlap(b, a) }
  claim every a: Signal { disks_overlap(a, a) }
}

// Whether the squares that enclose the two disks overlap.
pub spec fn squares_overlap(a: Signal, b: Signal) -> Bool {
  limit = reach(a.power) + reach(b.power)
  -limit < a.x - b.x < limit and -limit < a.y - b.y < limit
}

pub proof fn disk_is_in_square(a: Signal, b: Signal) {
  claim if disks_overlap(a, b) { squares_overlap(a, b) }
}

pub fn overlap(a: Signal, b: Signal) -> Bool {
  claim result == disks_overlap(a, b)

  dx = a.x - b.x
  dy = a.y - b.y
  limit = reach(a.power) + reach(b.power)
  a.channel == b.channel and dx * dx + dy * dy < limit * limit
}

pub fn neighbors(all: [NamedCell], name: Name, cell: Cell) -> List<NamedCell> {
  all.filter(((other, its)) => overlap(cell.signal, its.signal) and other != name)
}
