// A slow power flow in volts and ohms, which shares no code with Newton's method. It turns the
// inverters' powers into currents, applies Ohm's law, and repeats. That only comes to rest on a
// stable solution, so when it does, "no convergence" would be untrue.
import ./circuit_laws { Answer, grid_ohms, nominal_kv, phase_volts }
import ./complex { Complex }
import ./farm { Farm }

const max_rounds = 300

// `buses` are the live ones, and `outputs` has the MW and Mvar of each inverter that's running.
// The grid needs a short-circuit level.
pub fn solve(site: Farm, buses: [Text], outputs: Map<Text, Complex>) -> Answer? {
  grid = buses.find(site.grid.bus) else panic("the grid's bus is live")
  source_volts = complex.one * site.grid.voltage_pu * nominal_volts(site, site.grid.bus)
  var siemens = admittances(site, buses)
  siemens[grid][grid] += complex.one / grid_ohms(site)
  ohms = inverse(siemens)

  var volt_amps = List.filled(buses.size, complex.zero)
  for inverter in site.inverters {
    power = outputs.get(inverter.name) else continue
    volt_amps[buses.find(inverter.bus) else panic("it's on a live bus")] += power * (1e6 / 3.0)
  }

  unloaded = ohms.map(row => row[grid] * source_volts / grid_ohms(site))
  var volts = copy unloaded
  for _ in 0..max_rounds {
    var next = copy unloaded
    for from in 0..buses.size {
      amps = (volt_amps[from] / volts[from]).conjugate()
      for to in 0..buses.size { next[to] += ohms[to][from] * amps }
    }

    moves = List.filled_by(buses.size, i => ((next[i] - volts[i]) / next[i]).magnitude())
    volts = next
    if moves.all(move => move < 1e-12) {
      var answer = Answer { ..dead_farm(site), outputs }
      for i, bus in buses {
        answer.voltages_pu[bus] = volts[i] / nominal_volts(site, bus)
      }

      answer.export =
        volts[grid] * ((volts[grid] - source_volts) / grid_ohms(site)).conjugate() * 3e-6
      return answer
    }
  }

  none
}

fn nominal_volts(site: Farm, bus: Str) -> F64 { phase_volts(nominal_kv(site, bus)) }

// The taps stay where they're listed.
fn dead_farm(site: Farm) -> Answer {
  var positions = Map<Text, Int>()
  for unit in site.transformers {
    if unit.tap is some(tap) { positions[unit.name] = tap.position }
  }

  Answer { voltages_pu: Map(), positions, outputs: Map(), export: complex.zero }
}

// Each row is the currents that flow with one volt on one bus, and the others grounded.
fn admittances(site: Farm, buses: [Text]) -> List<List<Complex>> {
  buses.map(bus => {
    var probe = dead_farm(site)
    probe.voltages_pu[bus] = complex.one / nominal_volts(site, bus)
    leaving = probe.amps_leaving(site)
    buses.map(other => leaving.get(other) else complex.zero)
  })
}

// Gauss-Jordan elimination, in place.
fn inverse(take matrix: List<List<Complex>>) -> List<List<Complex>> {
  for pivot in 0..matrix.size {
    divisor = replace(edit matrix[pivot][pivot], complex.one)
    for edit entry in matrix[pivot] { entry /= divisor }
    for row in 0..matrix.size {
      if row == pivot { continue }
      factor = replace(edit matrix[row][pivot], complex.zero)
      for column in 0..matrix.size { matrix[row][column] -= factor * matrix[pivot][column] }
    }
  }

  matrix
}
