// A printer with a roll of labels in it, for demos and tests. One step of its motor is a
// millimeter.
//
// It doesn't protect a driver from itself. A write reaches any chip that's named and has enough
// power, even in a label that has been issued, and a test can then find it in `stray_writes`.

pub module

import random
import ./printer { ChipId, LabelId, Power, Printer, Reply, Setup, Steps, Strength }
import ./record { Address, BagNumber, Words }

pub type Percent = Int where 0 <= it <= 100

// The printer, the shape of its stock, and how noisy the radio is.
pub data Model {
  pitch: u16 = 76,        // Three inches.
  chip_offset: u16 = 38,  // From the start of a label to its chip.
  max_power: Power = 30,
  wake_power: Power = 4,      // What an ordinary chip needs when it's right at the antenna.
  steps_per_decibel: u8 = 3,  // How fast the field fades. A larger number reaches further.
  is_smooth: Bool = false,    // It fades a little at each step, and not in whole decibels.
  dead_zone: DeadZone? = DeadZone { from: -22, to: -18 },
  missed_replies: Percent = 0,
  torn_writes: Percent = 0,  // These leave a random word, and may still be acknowledged.

  // How often listening misses a chip that has fewer than `longest_miss` decibels of power to
  // spare. It's never missed so more than that many times running.
  marginal_misses: Percent = 0,
  longest_miss: u8 = 1,
} where pitch >= 1 and steps_per_decibel >= 1

// The distances at which the antenna's field cancels itself. They're negative for a chip that
// hasn't yet come to the antenna.
pub data DeadZone { from: Int, to: Int }

pub type Defect =
  | dead
  | locked               // It answers, but takes no writes.
  | stuck_word(Address)  // It acknowledges writes to this word, which keeps its old value.
  | dies_after(u8)       // It goes silent once it has taken this many writes.

pub type Face = blank | printed(BagNumber) | crossed_out

pub data Label {
  defect: Defect? = none,
  sensitivity: i8 = 0,  // It wakes at this many decibels less than an ordinary chip.
  shift: i8 = 0,        // Its chip is this many steps further along than it should be.
  jams: Bool = false,   // The first try to mark it jams, and leaves it in the printer.
  words: Words = record.blank,
  writes: Size = 0,
  face: Face = :blank,
}

pub shared type Simulator {
  model: Model,
  rng: random.Rng,
  misses: Map<Size, Int> = Map(),  // How many `marginal_misses` in a row each label has just had.
  moves_until_feed: Size? = none,
  pub readonly labels: List<Label>,
  pub readonly current: Size = 0,
  pub readonly position: Steps = 0,

  // The writes that were sent to a chip outside the current label, whether or not they reached it.
  pub readonly stray_writes: Size = 0,

  // How long a real printer would have taken. The simulator itself never waits.
  pub readonly elapsed: Duration = 0s,
}

const step_time = 5ms
const listen_time = 4ms
const read_time = 3ms
const write_time = 12ms

const chip_model = 0xE280_1160
const extra_write_power = 2  // Programming a word takes more energy than answering does.
const dead_zone_loss = 40

// The seed decides which replies are missed and which writes are torn.
pub fn Simulator.new(take labels: List<Label>, model: Model = Model {}, seed: Int = 0) -> Simulator
    uses nothing {
  Simulator { model, rng: random.new(seed), labels }
}

// Returns the factory identity of the chip in a roll's label. The first label is number 0.
pub fn chip_in(index: Size) -> ChipId uses nothing {
  ChipId { model: chip_model, serial: u64(index) }
}

// Lets `after` more moves of the paper through. Just before the next, someone presses the feed
// button, and the current label comes out blank.
pub fn Simulator.press_feed(edit self, after: Size = 0) uses nothing { @moves_until_feed = after }

pub Simulator is Printer {
  fn setup(self) -> Printer.setup {
    :ok(Setup { pitch: @model.pitch, max_power: @model.max_power })
  }

  fn move_to(edit self, position: Steps) -> Printer.move_to {
    if @moves_until_feed is some(moves) {
      @moves_until_feed = Size.of(moves - 1)
      if moves == 0 and @current < @labels.size { _ = @mark(:blank) }
    }

    if position / @model.pitch >= @labels.size - @current { return :out_of_paper }
    @elapsed += step_time * (position - @position).abs()
    @position = position
    :at(LabelId(@current))
  }

  fn listen(edit self, power: Power) -> Printer.listen {
    @elapsed += listen_time
    var heard: Reply? = none
    (first, end) = @labels_in_reach()
    for index in first..end {
      if not @is_awake(index, power) or @happens(@model.missed_replies) { continue }
      if @is_marginal_miss(index, power) { continue }
      if heard is not none { return :several }
      heard = Reply { chip: chip_in(index), strength: @strength(index) }
    }

    if heard is some(reply) { :one(reply) } else { :nothing }
  }

  fn read(edit self, chip: ChipId, power: Power) -> Printer.read {
    @elapsed += read_time
    index = @find(chip) else return :no_reply
    if not @is_awake(index, power) or @happens(@model.missed_replies) { return :no_reply }
    :words(@labels[index].words)
  }

  fn write(
    edit self,
    label: LabelId,
    chip: ChipId,
    power: Power,
    address: Address,
    word: u16,
  ) -> Printer.write {
    if not @is_current(label) { return :not_current }
    @elapsed += write_time
    if chip != chip_in(@current) { @stray_writes += 1 }
    index = @find(chip) else return :no_reply
    defect = @labels[index].defect
    if not @is_awake(index, power - extra_write_power) or defect is some(:locked) {
      return :no_reply
    }

    stored = if @happens(@model.torn_writes) { u16.wrap(@rng.next()) } else { word }
    if defect != :stuck_word(address) { @labels[index].words[address] = stored }
    @labels[index].writes += 1
    if @happens(@model.missed_replies) { :no_reply } else { :done }
  }

  fn print(edit self, label: LabelId, bag: BagNumber) -> Printer.print {
    if not @is_current(label) { return :not_current }
    if @mark(:printed(bag)) { :done } else { :jammed }
  }

  fn cross_out(edit self, label: LabelId) -> Printer.cross_out {
    if not @is_current(label) { return :not_current }
    if @mark(:crossed_out) { :done } else { :jammed }
  }
}

fn Simulator.is_current(self, label: LabelId) -> Bool {
  Int(label) == @current and @current < @labels.size
}

// Marks the current label and feeds it out. Returns false if it jams.
fn Simulator.mark(edit self, face: Face) -> Bool {
  if replace(edit @labels[@current].jams, false) { return false }
  @labels[@current].face = face
  @elapsed += step_time * (@model.pitch - @position).abs()
  @current += 1
  @position = 0
  true
}

fn Simulator.happens(edit self, chance: Percent) -> Bool { chance > 0 and @rng.below(100) < chance }

fn Simulator.is_marginal_miss(edit self, index: Size, power: Power) -> Bool {
  if @model.marginal_misses == 0 { return false }
  missed = @misses.swap_remove(index) else 0
  if missed >= @model.longest_miss or @is_awake(index, power - @model.longest_miss) { return false }
  if not @happens(@model.marginal_misses) { return false }
  @misses[index] = missed + 1
  true
}

fn Simulator.find(self, chip: ChipId) -> Size? {
  index = try Size.of(chip.serial)
  if chip.model == chip_model and index < @labels.size { index } else { none }
}

// Returns a range of labels outside which no chip could answer, however sensitive or misplaced it
// is. Labels that have been fed out count, as if nobody had torn them off.
fn Simulator.labels_in_reach(self) -> (Size, Size) {
  reach = (@model.max_power + 128) * Int(@model.steps_per_decibel) + 128
  center = @current * @model.pitch + @position - @model.chip_offset
  first = (center - reach).ceil_div(@model.pitch)
  last = (center + reach).floor_div(@model.pitch)
  (first.clamp(0, @labels.size), (last + 1).clamp(0, @labels.size))
}

// Returns what's lost on the way from the antenna to a label's chip, in parts of a decibel. There
// are `steps_per_decibel` of them to each.
fn Simulator.loss(self, index: Size) -> Int {
  chip_at = (index - @current) * @model.pitch + @model.chip_offset + @labels[index].shift
  distance = @position - chip_at
  is_in_dead_zone = @model.dead_zone is some(zone) and zone.from <= distance <= zone.to
  parts = Int(@model.steps_per_decibel)
  faded = if @model.is_smooth { distance.abs() } else { distance.abs() / parts * parts }
  faded + if is_in_dead_zone { dead_zone_loss * parts } else { 0 }
}

fn Simulator.is_awake(self, index: Size, power: Int) -> Bool {
  label = @labels[index]
  is_alive = match label.defect {
    some(:dead) => false
    some(:dies_after(writes)) => label.writes < writes
    some(:locked) | some(:stuck_word(_)) | none => true
  }

  to_spare = min(power, @model.max_power) + label.sensitivity - @model.wake_power
  is_alive and to_spare * @model.steps_per_decibel >= @loss(index)
}

// A reply makes the trip twice, and is measured to within a decibel by a meter that ends at -128.
fn Simulator.strength(edit self, index: Size) -> Strength {
  (lost, parts) = (2 * @loss(index), Int(@model.steps_per_decibel))
  measured = @rng.between(-21 - lost.floor_div(parts), -19 - lost.ceil_div(parts))
  i8(max(measured, -128))
}
