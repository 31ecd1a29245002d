// Finds where on a roll's labels to write, by stepping the paper and varying the radio's power.
// It only listens, and winds the paper back, so it uses up no labels.

pub module

must only panic explicitly

import ./printer {
  ChipId, Heard, Power, Printer, PrinterFault, Reply, Setup, Steps, Strength, ask_setup, listen,
  move_paper,
}
import ./safe_map { Band, Region }

pub data Options {
  // The most positions to try along one label.
  positions: u16 = 64,

  // The decibels of safe power to keep above and below the chosen one, since chips vary.
  power_margin: Power = 3,

  // How many decibels apart two replies may be, and still count as coming from the same distance.
  strength_tolerance: u8 = 6,

  // A sample is three labels. If one gives no answer, the next three are tried, up to this many
  // times in all. The printer has to be able to wind that much paper back.
  max_samples: u8 = 3,

  // How many steps a chip may be from its proper place in its label, either way.
  max_shift: u8 = 2,
} where positions >= 1 and max_samples >= 1

// Where and how to write every label of one stock.
pub data Spot {
  pitch: u16,  // The length of the labels that were calibrated.
  position: Steps,
  powers: Band,       // All of these are safe at that position, and the middle one is tried first.
  min_strength: Int,  // No neighbor's reply is this loud, so only the label's own chip passes.
}

pub data Calibration {
  spot: Spot,
  setup: Setup,
  stride: Steps,  // From one of the map's columns to the next.
  map: List<Band?>,
  region: Region,
}

pub type UnusableRoll =
  | too_few_chips  // Fewer than two of a sample's labels have a chip that answers alone.
  | chip_at_edge   // The chips are so near the labels' ends that either label could own one.
  | no_safe_region

// Draws the map, with positions from left to right.
pub fn Calibration.picture(self) -> Text uses nothing {
  safe_map.draw(@map, @region, @setup.max_power)
}

// The middle label of three has both its neighbors, and one dead chip leaves two that agree.
const sample_size = 3

// A reply is sometimes missed, and one hole in the map would cut a region in two. A sample has over
// a thousand cells, so a chip that has been answering gets many tries before it counts as silent.
const tries_in_silence = 8

// How many decibels a reply's measured strength may be out by, either way.
const meter_error = 1

// A reply makes the trip twice. So where a chip takes 1 dB more to wake, it sounds this much
// fainter.
const fade_per_decibel = 2

// What was heard at one position, from the lowest power up. `silent` has the powers at which
// nothing answered, and `lone` is the first chip to wake, unless several woke at once.
data Column { position: Steps, silent: Band?, lone: Lone? }
data Lone { reply: Reply, powers: Band }

spec fn Column.is_within(self, max_power: Int) -> Bool {
  (if @silent is some(band) { band.high <= max_power })
    and if @lone is some(lone) { lone.powers.high <= max_power }
}

// The printer gave this answer at each of the column's powers, and none that contradicts it.
spec fn Column.was_heard(self) -> Bool {
  (if @silent is some(band) { was_silent(band) })
    and (if @lone is some(lone) { lone.was_heard() })
    and every Printer.listen(power) returned answer {
      answer is :nothing
        or not has_power(@silent, power) and not has_power(@lone?.powers, power)
        or answer is :one(reply)
          and reply.chip == @lone?.reply.chip
          and not has_power(@silent, power)
    }
}

spec fn was_silent(band: Band) -> Bool {
  every power in band.low..=band.high { Printer.listen(power) returned :nothing }
}

spec fn Lone.was_heard(self) -> Bool {
  any Printer.listen(tried) returned :one(reply) { tried == @powers.low and reply == @reply }
    and every power in @powers.low..=@powers.high {
      any Printer.listen(tried) returned :one(reply) {
        tried == power and reply.chip == @reply.chip
      }
    }
}

spec fn has_power(powers: Band?, power: Int) -> Bool {
  powers is some(band) and band.low <= power <= band.high
}

// Fails with `UnusableRoll` or `PrinterFault`.
pub fn calibrate(options: Options = Options {}) -> Calibration fails PrinterFault | UnusableRoll
    uses Printer {
  claim never uses Printer except [Printer.setup, Printer.move_to, Printer.listen]
  claim before Printer.listen(power) {
    last Printer.setup returned :ok(asked) and power <= asked.max_power
  }

  // The spot is the middle of the widest safe region on the map that was measured.
  claim if succeeds {
    safe_map.widest_region(result.map, options.power_margin) == result.region
      and result.spot.position == result.region.middle_column() * result.stride
      and result.spot.powers == result.region.band
  }

  claim if succeeds {
    last Printer.setup returned :ok(asked) and result.spot.pitch == asked.pitch
  }

  // The result is chosen from three labels in a row, each of which was measured along its length.
  claim if succeeds { last choose_checked_spot returned result }
  claim before choose_spot(_, _, _, given) { given == options }
  claim before choose_spot(sweeps, setup, stride) {
    last sweep_sample(_, setup, stride) returned sweeps
  }

  // The paper is wound back, whether the roll is accepted, is refused or runs out.
  claim if succeeds or fails UnusableRoll(_) {
    last Printer.move_to(position) returned :at(_) and position == 0
  }

  claim if fails PrinterFault.out_of_paper {
    last Printer.move_to(position) returned _ and position == 0
  }

  calibration = try_samples(ask_setup(), options) catch e {
    if e is UnusableRoll(_) | PrinterFault(:out_of_paper) { _ = move_paper(0) }
    fail e
  }

  _ = move_paper(0)
  calibration
}

// Returns the calibration from the first sample that gives one.
fn try_samples(setup: Setup, options: Options) -> Calibration {
  stride = Int(setup.pitch).ceil_div(options.positions)
  var problem = UnusableRoll.too_few_chips
  for sample in 0..options.max_samples {
    sweeps = sweep_sample(sample, setup, stride)
    prove every columns in sweeps {
      every column in columns { column.is_within(setup.max_power) }
    }

    return choose_checked_spot(sweeps, setup, stride, options) catch UnusableRoll(e) {
      problem = e
      continue
    }
  }

  fail problem
}

// Measures each label of one sample. The first sample is number 0.
fn sweep_sample(sample: u8, setup: Setup, stride: Steps) -> List<List<Column>> {
  require stride >= 1
  claim if succeeds {
    result.size == 3 and every label, columns in result {
      is_sweep(columns, (3 * sample + label) * setup.pitch, setup, stride)
    }
  }

  first = Int(sample) * sample_size
  var sweeps = List<List<Column>>()
  for label in first..first + sample_size {
    invariant sweeps.size == label - first
    invariant every at, columns in sweeps {
      is_sweep(columns, (first + at) * setup.pitch, setup, stride)
    }

    sweeps.push(sweep(label * setup.pitch, setup, stride))
  }

  sweeps
}

// These columns were measured a stride apart, along the whole of the label that begins at `start`.
spec fn is_sweep(columns: [Column], start: Int, setup: Setup, stride: Int) -> Bool {
  stride >= 1
    and columns.size == Int(setup.pitch).ceil_div(stride)
    and every at, column in columns {
      column.position == start + at * stride
        and measure returned column
        and column.is_within(setup.max_power)
    }
}

// Measures the length of one label.
fn sweep(start: Steps, setup: Setup, stride: Steps) -> List<Column> {
  require start <= 0xFFFF_0000 and stride >= 1
  claim if succeeds { is_sweep(result, start, setup, stride) }

  var columns = List<Column>()
  for at in 0..Int(setup.pitch).ceil_div(stride) {
    columns.push(measure(start + at * stride, setup.max_power))
  }

  columns
}

// Raises the power until a second chip wakes.
fn measure(position: Steps, max_power: Power) -> Column {
  claim if succeeds { result.is_within(max_power) }

  // The column has only what the printer answered, with the paper at its position.
  claim before Printer.listen { last Printer.move_to(position) returned :at(_) }
  claim if succeeds { result.position == position and result.was_heard() }

  _ = move_paper(position)
  var silent: Band? = none, lone: Lone? = none
  for power in 0..=max_power {
    invariant Column { position, silent, lone }.was_heard()
    invariant every Printer.listen(tried) returned _ { tried < power }
    invariant if silent is some(band) { band.high < power }
    invariant if lone is some(first) {
      first.powers.high == power - 1
    } else {
      power == 0 or silent?.high == power - 1
    }

    var heard = listen(power)
    if heard is :nothing and lone is not none { heard = listen_again(power) }

    match heard {
      :nothing if lone is none => silent = Band { low: 0, high: power }
      :one(reply) => {
        first = lone else Lone { reply, powers: Band { low: power, high: power } }
        if reply.chip != first.reply.chip { break }
        lone = Lone { ..first, powers: Band { low: first.powers.low, high: power } }
      }
      :nothing | :several => break
    }
  }

  Column { position, silent, lone }
}

fn listen_again(power: Power) -> Heard {
  for _ in 1..tries_in_silence {
    heard = listen(power)
    if heard is not :nothing { return heard }
  }

  :nothing
}

// One missed reply makes a chip seem to need a decibel more than it does, and may leave no other
// sign. Looking for one takes time, so that's only done if allowing for it would change the spot.
fn choose_checked_spot(
  sweeps: [List<Column>],
  setup: Setup,
  stride: Steps,
  options: Options,
) -> Calibration {
  proved require stride >= 1
  proved require every columns in sweeps { columns.size == Int(setup.pitch).ceil_div(stride) }

  // The spot allows for a missed reply, unless the sample was checked for one.
  claim if succeeds { choose_spot returned result }
  claim if succeeds {
    finds_missed_reply(sweeps) returned false
      or choose_spot(sweeps, setup, stride, options, true) returns cautious
        and cautious.spot == result.spot
  }

  as_heard = choose_spot(sweeps, setup, stride, options, allows_for_miss: false)
  cautious: Calibration? = choose_spot(
    sweeps,
    setup,
    stride,
    options,
    allows_for_miss: true,
  ) catch _ {
    none
  }

  if cautious?.spot != as_heard.spot and finds_missed_reply(sweeps) {
    return cautious else fail UnusableRoll.no_safe_region
  }

  as_heard
}

// Tries again the highest powers that seemed to leave a chip asleep. It starts from the sample's
// far end, since the paper has to be wound back anyway.
fn finds_missed_reply(sweeps: [List<Column>]) -> Bool {
  for _, columns in reverse sweeps {
    for _, column in reverse columns {
      _ = move_paper(column.position)
      if column.silent is some(band) and hears_other_than(none, band.high) { return true }
      if column.lone is some(lone) and hears_other_than(lone.reply.chip, lone.powers.high) {
        return true
      }
    }
  }

  false
}

// Listens twice, since either reply may be missed too.
fn hears_other_than(chip: ChipId?, power: Power) -> Bool {
  for _ in 0..2 {
    match listen(power) {
      :nothing => {}
      :one(reply) => if reply.chip != chip { return true }
      :several => return true
    }
  }

  false
}

// Draws the sample's map, and takes the middle of its widest region that no neighbor can pass in.
fn choose_spot(
  sweeps: [List<Column>],
  setup: Setup,
  stride: Steps,
  options: Options,
  allows_for_miss: Bool,
) -> Calibration {
  proved require stride >= 1
  proved require every columns in sweeps { columns.size == Int(setup.pitch).ceil_div(stride) }

  claim if succeeds {
    safe_map.widest_region(result.map, options.power_margin) == result.region
      and result.spot.position == result.region.middle_column() * stride
      and result.spot.powers == result.region.band
      and result.spot.pitch == setup.pitch
      and result.stride == stride
  }

  // The map has every cell that's safe and no other, except for whole columns where a neighbor
  // could pass.
  claim if succeeds {
    find_owners(sweeps, options.strength_tolerance) returns owners
      and every at, powers in result.map {
        (every power in 0..=63 {
          has_power(powers, power) == is_safe_cell(at, power, sweeps, owners)
        }) or powers is none and min_strength_at(at) returned none
      }
  }

  // The least strength is the one for the spot's own column, with both allowances.
  claim if succeeds {
    find_owners(sweeps, options.strength_tolerance) returns owners
      and min_strength_at(
        result.region.middle_column(),
        sweeps,
        owners,
        setup.pitch,
        (if stride > 1 { 1 } else { 0 }) + (if allows_for_miss { 1 } else { 0 }),
        options,
      ) == result.spot.min_strength
  }

  // The sample has no safe region only if a neighbor could pass in each column that has the margin.
  claim if fails UnusableRoll.no_safe_region {
    last find_owners returned owners and every at in 0..Int(setup.pitch).ceil_div(stride) {
      if shared_powers(at, sweeps, owners) is some(band)
          and band.high - band.low >= 2 * options.power_margin {
        min_strength_at(at) returned none
      }
    }
  }

  owners = find_owners(sweeps, options.strength_tolerance)
  var map =
    List.filled_by(Int(setup.pitch).ceil_div(stride), at => shared_powers(at, sweeps, owners))

  // A chip may wake a decibel sooner between two columns, and another if its reply was missed.
  var allowance: Power = 0
  if stride > 1 { allowance += 1 }
  if allows_for_miss { allowance += 1 }

  // A position where a neighbor could pass for the label's own chip comes off the map, and the
  // widest region that's left is tried.
  loop {
    decreases map.count(band => band is not none)
    invariant every at, powers in map {
      powers == shared_powers(at, sweeps, owners)
        or powers is none and min_strength_at(at) returned none
    }

    region = safe_map.widest_region(map, options.power_margin) else fail UnusableRoll.no_safe_region
    middle = region.middle_column()
    if min_strength_at(middle, sweeps, owners, setup.pitch, allowance, options)
        is some(min_strength) {
      spot = Spot {
        pitch: setup.pitch,
        position: middle * stride,
        powers: region.band,
        min_strength,
      }

      return Calibration { spot, setup, stride, map, region }
    }

    map[middle] = none
  }
}

// Returns the powers that are safe in this column on every label of the sample.
fn shared_powers(at: Size, sweeps: [List<Column>], owners: [ChipId?]) -> Band? {
  proved require owners.size == sweeps.size and every columns in sweeps { at < columns.size }
  claim every power in 0..=63 {
    has_power(result, power) == is_safe_cell(at, power, sweeps, owners)
  }

  var powers: Band? = Band { low: 0, high: 63 }
  for label, columns in sweeps {
    invariant every power in 0..=63 {
      has_power(powers, power) == is_safe_cell(at, power, sweeps[..label], owners[..label])
    }

    powers = overlap(powers, columns[at].safe_powers(owners[label]))
  }

  powers
}

// On each label of the sample, its own chip answered alone here, or it has none and nothing did.
spec fn is_safe_cell(at: Int, power: Int, sweeps: [List<Column>], owners: [ChipId?]) -> Bool {
  every label, columns in sweeps {
    label < owners.size
      and 0 <= at < columns.size
      and if owners[label] is some(chip) {
        columns[at].lone is some(lone) and lone.reply.chip == chip and has_power(lone.powers, power)
      } else {
        has_power(columns[at].silent, power)
      }
  }
}

// Returns a strength that a label's own chip reaches in this safe column, and no neighbor can.
// Returns none if they're too close to tell apart.
//
// It isn't enough that the sample's neighbors were quiet here. A dead zone may have hidden them,
// which a chip that's slightly out of place would miss.
fn min_strength_at(
  at: Size,
  sweeps: [List<Column>],
  owners: [ChipId?],
  pitch: u16,
  allowance: Power,  // How many decibels sooner a neighbor may wake than it seemed to.
  options: Options,
) -> Int? {
  proved require owners.size == sweeps.size and every columns in sweeps { at < columns.size }

  // Neither neighbor can reach it, and each of the sample's own chips did.
  claim if result is some(least) {
    every offset in [i32(pitch), -i32(pitch)] {
      loudest_neighbor(at, sweeps, owners, offset, options.max_shift) is some(most)
        and most + 2 * allowance < least
    }
  }

  claim if result is some(least) {
    every strength in own_strengths(at, sweeps, owners) {
      least <= strength - min(options.strength_tolerance, 2)
    }
  }

  // It's never so low that a reply from much further away would pass.
  claim if result is some(least) {
    any strength in own_strengths(at, sweeps, owners) {
      least >= strength - options.strength_tolerance
    }
  }

  // With the paper a pitch either way, a label's chip is the neighbor of the one being written.
  next = try loudest_neighbor(at, sweeps, owners, -i32(pitch), options.max_shift)
  previous = try loudest_neighbor(at, sweeps, owners, pitch, options.max_shift)
  neighbor = max(next, previous) + fade_per_decibel * allowance

  own = own_strengths(at, sweeps, owners)
  faintest = Int(own.min() else panic("each label's own chip answers in a safe cell"))
  if neighbor >= faintest - 2 * meter_error { return none }
  max(faintest - options.strength_tolerance, neighbor + 1)
}

// Returns the strength of each label's own chip in this safe column.
fn own_strengths(at: Size, sweeps: [List<Column>], owners: [ChipId?]) -> List<Strength> {
  proved require owners.size == sweeps.size and every columns in sweeps { at < columns.size }
  claim every label, owner in owners {
    if owner is not none and sweeps[label][at].lone is some(lone) {
      result.has(lone.reply.strength)
    }
  }

  claim every strength in result {
    any label, owner in owners {
      owner is not none and sweeps[label][at].lone?.reply.strength == strength
    }
  }

  var strengths = List<Strength>()
  for label, owner in owners {
    if owner is not none and sweeps[label][at].lone is some(lone) {
      strengths.push(lone.reply.strength)
    }
  }

  strengths
}

// Returns a strength that a label's chip can't exceed when the paper is `offset` steps on from this
// column, or none if the sample doesn't show that. Strength doesn't depend on how easily a chip
// wakes, so any chip's limit holds for them all.
fn loudest_neighbor(
  at: Size,
  sweeps: [List<Column>],
  owners: [ChipId?],
  offset: i32,
  max_shift: u8,
) -> i16? {
  proved require owners.size == sweeps.size and every columns in sweeps { at < columns.size }
  claim if result is some(most) {
    is_neighbor_limit(most, at, sweeps, owners, offset, max_shift)
  }

  // The sample's chip and a later label's may be out of place in opposite directions.
  reach = 2 * Int(max_shift)
  sample = sweeps.flat_map(columns => columns)
  var limit: i16? = none
  for label, owner in owners {
    invariant if limit is some(most) {
      is_neighbor_limit(most, at, sweeps, owners, offset, max_shift)
    }

    chip = owner else continue
    middle = sweeps[label][at].position + offset
    most = loudest(chip, middle - reach, middle + reach, sample) else continue
    limit = min(limit else most, most)
  }

  limit
}

// Some label's own chip is no louder than `most` when the paper is `offset` steps on from this
// column, give or take twice `max_shift`.
spec fn is_neighbor_limit(
  most: Int,
  at: Int,
  sweeps: [List<Column>],
  owners: [ChipId?],
  offset: Int,
  max_shift: Int,
) -> Bool {
  any label, owner in owners {
    owner is some(chip)
      and label < sweeps.size
      and 0 <= at < sweeps[label].size
      and is_limit_between(
        most,
        chip,
        sweeps[label][at].position + offset - 2 * max_shift,
        sweeps[label][at].position + offset + 2 * max_shift,
        sweeps.flat_map(columns => columns),
      )
  }
}

// This is the port's rule for `Strength`, written out again. The chip was heard at one place, and
// sleeps through some power between these positions. For each decibel more that it takes to wake
// there, it's 2 dB fainter, and each of the two measurements may be 1 dB out.
spec fn is_limit_between(most: Int, chip: ChipId, from: Int, to: Int, sample: [Column]) -> Bool {
  any power in 0..=63 {
    sleeps_between(chip, power, from, to, sample) and any column in sample {
      column.lone is some(lone)
        and lone.reply.chip == chip
        and (lone.reply.strength + 1) - 2 * (power + 1 - lone.powers.low) + 1 <= most
    }
  }
}

// A run of columns spans these positions, and the chip slept through this power in each of them.
spec fn sleeps_between(chip: ChipId, power: Int, from: Int, to: Int, sample: [Column]) -> Bool {
  any first in 0..sample.size {
    sample[first].position <= from and any last in 0..sample.size {
      sample[last].position >= to
        and every at in first..=last { sleeps_in(chip, power, sample[at]) }
    }
  }
}

spec fn sleeps_in(chip: ChipId, power: Int, column: Column) -> Bool {
  column.silent is some(band) and power <= band.high
    or column.lone is some(lone) and lone.reply.chip != chip and power <= lone.powers.high
}

// Returns a strength that this chip's reply can't exceed between two positions, or none if the
// sample doesn't show that. A neighbor is drowned out by the label's own chip, so this is worked
// out from how much power it sleeps through.
fn loudest(chip: ChipId, from: Int, to: Int, sample: [Column]) -> i16? {
  claim if result is some(most) { is_limit_between(most, chip, from, to, sample) }

  first = try sample.find_last_where(column => column.position <= from)
  last = try sample.find_where(column => column.position >= to)
  var asleep: Power = 63
  for at in first..last + 1 {
    invariant every done in first..at { sleeps_in(chip, asleep, sample[done]) }

    asleep = min(asleep, try sample[at].most_power_asleep(chip))
  }

  prove sleeps_between(chip, asleep, from, to, sample)

  baseline = try sample.filter_map(column => column.baseline(chip)).min()

  // The meter may have read the baseline low, and may read a neighbor high.
  i16(baseline - fade_per_decibel * (asleep + 1) + 2 * meter_error)
}

// Returns the most power that's known to leave this chip asleep.
fn Column.most_power_asleep(self, chip: ChipId) -> Power? {
  if @lone is some(lone) and lone.reply.chip != chip { lone.powers.high } else { @silent?.high }
}

// If this chip woke first, returns how loud it would be from where the weakest power just wakes it.
fn Column.baseline(self, chip: ChipId) -> Int? {
  lone = try @lone
  if lone.reply.chip != chip { return none }
  Int(lone.reply.strength) + fade_per_decibel * lone.powers.low
}

fn overlap(a: Band?, b: Band?) -> Band? { (try a).overlap(try b) }

// It isn't enough that one chip answers, since near a label's ends that may be its neighbor's. If
// the label's own chip is dead, only silence is safe.
fn Column.safe_powers(self, owner: ChipId?) -> Band? {
  chip = owner else return @silent
  lone = try @lone
  if lone.reply.chip == chip { lone.powers } else { none }
}

// The loudest reply along a label, and the column where it was heard.
data Peak { reply: Reply, column: Size }

// Returns each label's own chip, or none if that's dead. It's the one that passes right by the
// antenna, so it's about as loud as the sample's loudest, and at about the same place in its label.
fn find_owners(sweeps: [List<Column>], tolerance: Int) -> List<ChipId?> {
  require 0 <= tolerance <= 255
  claim if succeeds { result.size == sweeps.size }

  // At least two labels have a chip of their own, which was the loudest to answer along that label.
  claim if succeeds { result.count(owner => owner is not none) >= 2 }
  claim if succeeds {
    every label, owner in result {
      if owner is some(chip) {
        peak_of(sweeps[label]) is some(peak) and peak.reply.chip == chip
      }
    }
  }

  peaks = sweeps.map(columns => peak_of(columns))
  found = peaks.filter_map(peak => peak)
  top = found.max_by(peak => peak.reply.strength) else fail UnusableRoll.too_few_chips
  var owners = List<ChipId?>()
  for label, columns in sweeps {
    if peaks[label] is some(peak)
        and is_loud_near(columns, top.column, peak.reply.chip, top.reply.strength - tolerance) {
      if is_loud_at_an_end(columns, peak.reply.strength - tolerance) {
        fail UnusableRoll.chip_at_edge
      }

      owners.push(peak.reply.chip)
    } else {
      owners.push(none)
    }
  }

  if owners.count(owner => owner is not none) < 2 { fail UnusableRoll.too_few_chips }
  owners
}

fn peak_of(columns: [Column]) -> Peak? {
  claim if result is some(peak) {
    peak.column < columns.size and columns[peak.column].lone?.reply == peak.reply
  }

  claim every column in columns {
    if column.lone is some(lone) {
      result is some(peak) and lone.reply.strength <= peak.reply.strength
    }
  }

  var peak: Peak? = none
  for at, column in columns {
    reply = column.lone?.reply else continue
    if peak is some(best) and best.reply.strength >= reply.strength { continue }
    peak = Peak { reply, column: at }
  }

  peak
}

// Looks within an eighth of a label, which allows for chips that are out of place. A neighbor may
// be loud elsewhere along the label, but there it's most of a label away.
fn is_loud_near(columns: [Column], middle: Size, chip: ChipId, strength: Int) -> Bool {
  for at, column in columns {
    if (at - middle).abs() > columns.size.ceil_div(8) { continue }
    reply = column.lone?.reply else continue
    if reply.chip == chip and reply.strength >= strength { return true }
  }

  false
}

fn is_loud_at_an_end(columns: [Column], strength: Int) -> Bool {
  columns.first()?.lone is some(first) and first.reply.strength >= strength
    or columns.last()?.lone is some(last) and last.reply.strength >= strength
}
