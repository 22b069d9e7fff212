// Times 3,000 phrases whose limits need every layer of the search. slow/all_hard_mixes.stet has
// more.

import crc
import phrasetree { Costs, Input, Phrase, Route, Tree }
import unix { Process }
import ./support/budget

fn heavy_ends() -> List<Phrase> {
  var phrases = List.filled_by(3000, at => Phrase { text: "p{at}", uses: 0 })
  phrases[0] = Phrase { text: "p0", uses: 100, limit: 32 }
  phrases[2998].limit = 2
  phrases[2999].uses = 100
  phrases
}

// The scripts run side by side, so this leaves out any wait for a core.
fn cpu_time() -> Duration {
  :ok(user, system, _) = Process.resource_usage() else panic("the CPU time can't be read")
  Duration.from_ms((user + system) / 1000)
}

// The checksum pins the packed bytes, so that a faster search has to give the same tree.
fn check(later: phrasetree.Effort, total_effort: i128, checksum: u32) {
  started = cpu_time()
  packed = phrasetree.build(heavy_ends(), Costs { earlier: 1, later })
  took = cpu_time() - started
  if packed.total_effort != total_effort { panic("the total is {packed.total_effort}") }
  if crc.crc32(0, packed.bytes[..packed.bytes.size - 4]) != checksum { panic("the bytes changed") }

  tree = Tree.open(packed.bytes)
  routes = [0, 2998, 2999].map(position => Route.new(tree, position).list())
  if routes != [[Input.earlier, :earlier, :earlier], [:earlier, :later], [:later]] {
    panic("the routes are {routes}")
  }

  if took >= budget.max_time { panic("at costs of 1 and {later}, the build took {took}") }
}

fn main() {
  check(later: 3, total_effort: 600, checksum: 104_973_813)
  check(later: 65_535, total_effort: 6_553_800, checksum: 112_165_783)
  _ = budget.check_peak_memory()
}
