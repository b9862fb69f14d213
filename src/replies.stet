// Writes what the server sends. Each function returns whole lines, with their endings.
import ./cells { Cell, Identity }
import ./clashes { Clash }
import ./network { Freeze }
import ./refusal { Refusal }

pub fn ok(revision: Int) -> Text { "OK {revision}\n" }

pub fn refused(refusal: Refusal) -> Text {
  match refusal {
    :unknown => "ERR unknown\n"
    :arguments => "ERR arguments\n"
    :bad(argument) => "ERR bad {argument}\n"
    :missing(name) => "ERR missing {name}\n"
    :exists(name) => "ERR exists {name}\n"
    :full => "ERR full\n"
    :frozen(name) => "ERR frozen {name}\n"
    :thawed(name) => "ERR thawed {name}\n"
    :clash(found) => clash_lines(found) + "ERR clash\n"
  }
}

pub fn cell(name: Str, cell: Cell, freeze: Freeze?) -> Text {
  signal = cell.signal
  frozen = if freeze is some(it) { " frozen {it.engineer} {it.test_name}" } else { "" }
  "CELL {name} {signal.x} {signal.y} {signal.power} {signal.channel} {cell.identity}{frozen}\n"
}

pub fn neighbor(name: Str, identity: Identity) -> Text { "NEIGHBOR {name} {identity}\n" }

fn clash_lines(found: [Clash]) -> Text {
  var lines = ""
  for clash in found {
    route = if clash.via is some(hub) { " via {hub}" } else { "" }
    lines.add("CLASH {clash.identity} {clash.first} {clash.second}{route}\n")
  }

  lines
}
