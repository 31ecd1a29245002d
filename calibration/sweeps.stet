// Measures a sample of labels. This is the part of calibration that uses the radio.

part of calibration

// A reply is sometimes missed, and one hole in the map would cut a region in two. A sample has over
// a thousand cells, so a chip gets many tries before it counts as silent.
const tries_in_silence = 8

// Positions count from the current label. So if that changes, they no longer mean the same places.
type Paper { label: LabelId? = none }  // It's the one that the first move reported.

fn Paper.move_to(edit self, position: Steps) {
  label = move_paper(position)
  if @label is none { @label = label }
  if @label != label { fail PrinterFault.label_moved }
}

// It has the first label that was reported, and `has_moved` says whether any other has been.
spec fn Paper.has_kept_track(self, before: Paper, has_moved: Bool) -> Bool {
  (@label == before.label
      or before.label is none and any Printer.move_to returned :at(label) { label == @label })
    and (@label is not none or not has_moved)
    and has_moved == any Printer.move_to returned :at(label) { label != @label }
}

// Three labels in a row, as they were measured.
type Sample {
  setup: Setup,
  stride: Steps,
  sweeps: List<List<Column>>,  // The columns along each label.
  columns: List<Column>,  // The same columns in one row, since a chip is heard beyond its label.
}
  claim @stride >= 1
    and every along in @sweeps { along.size == Int(@setup.pitch).ceil_div(@stride) }
  claim @columns == @sweeps.flat_map(columns => columns)

fn Sample.new(take sweeps: List<List<Column>>, setup: Setup, stride: Steps) -> Sample {
  proved require stride >= 1
  proved require every columns in sweeps { columns.size == Int(setup.pitch).ceil_div(stride) }

  columns = sweeps.flat_map(along => along)
  Sample { setup, stride, sweeps, columns }
}

spec fn Sample.has_column(self, at: Size) -> Bool {
  every columns in @sweeps { at < columns.size }
}

// What was heard at one position, from the lowest power up. `silent` has the powers at which
// nothing answered, and `lone` is the first chip to wake, unless several woke at once.
data Column { position: Steps, silent: Band?, lone: Lone? }
data Lone { reply: Reply, powers: Band }

spec fn Column.is_within(self, max_power: Int) -> Bool {
  (if @silent is some(band) { band.high <= max_power })
    and if @lone is some(lone) { lone.powers.high <= max_power }
}

// The printer gave this answer at each of the column's powers, and none that contradicts it.
spec fn Column.was_heard(self) -> Bool {
  (if @silent is some(band) { was_silent(band) })
    and (if @lone is some(lone) { lone.was_heard() })
    and every Printer.listen(power) returned answer {
      answer is :nothing
        or not has_power(@silent, power) and not has_power(@lone?.powers, power)
        or answer is :one(reply)
          and reply.chip == @lone?.reply.chip
          and not has_power(@silent, power)
    }
}

spec fn was_silent(band: Band) -> Bool {
  every power in band.low..=band.high { Printer.listen(power) returned :nothing }
}

spec fn Lone.was_heard(self) -> Bool {
  any Printer.listen(tried) returned :one(reply) { tried == @powers.low and reply == @reply }
    and every power in @powers.low..=@powers.high {
      any Printer.listen(tried) returned :one(reply) {
        tried == power and reply.chip == @reply.chip
      }
    }
}

spec fn has_power(powers: Band?, power: Int) -> Bool {
  powers is some(band) and band.low <= power <= band.high
}

// Measures each label of one sample. The first sample is number 0.
fn sweep_sample(number: u8, setup: Setup, stride: Steps, edit paper: Paper) -> Sample {
  require stride >= 1
  claim paper.has_kept_track(old paper, fails PrinterFault.label_moved)
  claim if succeeds { result.setup == setup and result.stride == stride }
  claim if succeeds {
    result.sweeps.size == 3 and every label, columns in result.sweeps {
      is_sweep(columns, (3 * number + label) * setup.pitch, setup, stride)
    }
  }

  first = Int(number) * sample_size
  var sweeps = List<List<Column>>()
  for label in first..first + sample_size {
    sweeps.push(sweep(label * setup.pitch, setup, stride, edit paper))
  }

  Sample.new(sweeps, setup, stride)
}

// These columns were measured a stride apart, along the whole of the label that begins at `start`.
spec fn is_sweep(columns: [Column], start: Int, setup: Setup, stride: Int) -> Bool {
  stride >= 1
    and columns.size == Int(setup.pitch).ceil_div(stride)
    and every at, column in columns {
      column.position == start + at * stride
        and measure returned column
        and column.is_within(setup.max_power)
    }
}

// Measures the length of one label.
fn sweep(start: Steps, setup: Setup, stride: Steps, edit paper: Paper) -> List<Column> {
  require start <= 0xFFFF_0000 and stride >= 1
  claim paper.has_kept_track(old paper, fails PrinterFault.label_moved)
  claim if succeeds { is_sweep(result, start, setup, stride) }

  var columns = List<Column>()
  for at in 0..Int(setup.pitch).ceil_div(stride) {
    columns.push(measure(start + at * stride, setup.max_power, edit paper))
  }

  columns
}

// Raises the power until a second chip wakes.
fn measure(position: Steps, max_power: Power, edit paper: Paper) -> Column {
  claim paper.has_kept_track(old paper, fails PrinterFault.label_moved)
  claim if succeeds { result.is_within(max_power) }

  // The column has only what the printer answered, with the paper at its position.
  claim before Printer.listen { last Printer.move_to(position) returned :at(_) }
  claim if succeeds { result.position == position and result.was_heard() }

  paper.move_to(position)
  var silent: Band? = none, lone: Lone? = none
  for power in 0..=max_power {
    invariant Column { position, silent, lone }.was_heard()
    invariant every Printer.listen(tried) returned _ { tried < power }
    invariant if silent is some(band) { band.high < power }
    invariant if lone is some(first) {
      first.powers.high == power - 1
    } else {
      power == 0 or silent?.high == power - 1
    }

    var heard = listen(power)
    if heard is :nothing and lone is not none { heard = listen_again(power) }

    match heard {
      :nothing if lone is none => silent = Band { low: 0, high: power }
      :one(reply) => {
        first = lone else Lone { reply, powers: Band { low: power, high: power } }
        if reply.chip != first.reply.chip { break }
        lone = Lone { ..first, powers: Band { low: first.powers.low, high: power } }
      }
      :nothing | :several => break
    }
  }

  Column { position, silent, lone }
}

fn listen_again(power: Power) -> Heard {
  for _ in 1..tries_in_silence {
    heard = listen(power)
    if heard is not :nothing { return heard }
  }

  :nothing
}

// Listens again at the highest powers that seemed to leave a chip asleep, and returns the sample
// as it would have been with no reply missed. It starts from the far end, since the paper has to be
// wound back anyway.
fn recheck_sample(sample: Sample, edit paper: Paper) -> Sample {
  claim paper.has_kept_track(old paper, fails PrinterFault.label_moved)
  claim if succeeds {
    result.setup == sample.setup and result.stride == sample.stride
  }

  claim if succeeds {
    result.sweeps.size == sample.sweeps.size and every label, columns in result.sweeps {
      columns.size == sample.sweeps[label].size
        and every at, column in columns { recheck(sample.sweeps[label][at]) returned column }
    }
  }

  var checked = copy sample.sweeps
  for label in reverse 0..sample.sweeps.size {
    for at in reverse 0..sample.sweeps[label].size {
      checked[label][at] = recheck(sample.sweeps[label][at], edit paper)
    }
  }

  Sample.new(checked, sample.setup, sample.stride)
}

fn recheck(column: Column, edit paper: Paper) -> Column {
  claim paper.has_kept_track(old paper, fails PrinterFault.label_moved)
  claim before Printer.listen {
    last Printer.move_to(position) returned :at(_) and position == column.position
  }

  // Each band is trimmed, and the chip's begins where the silence now ends.
  claim if succeeds { result.position == column.position }
  claim if succeeds {
    if column.silent is some(band) {
      any trim(given, chip) returned kept {
        given == band and chip is none and result.silent == kept
      }
    } else {
      result.silent is none
    }
  }

  claim if succeeds {
    if column.lone is some(lone) {
      last trim(given, chip) returned kept
        and given.low == min(lone.powers.low, (result.silent?.high else -1) + 1)
        and given.high == lone.powers.high
        and chip == lone.reply.chip
        and result.lone?.powers == kept
        and (kept is none or result.lone?.reply == lone.reply)
    } else {
      result.lone is none
    }
  }

  paper.move_to(column.position)
  var checked = Column { position: column.position, silent: none, lone: none }
  if column.silent is some(band) { checked.silent = trim(band, none) }
  lone = column.lone else return checked

  // If no other chip answers above the silence, it's this one that broke it.
  low = min(lone.powers.low, (checked.silent?.high else -1) + 1)
  powers = trim(Band { low, high: lone.powers.high }, lone.reply.chip) else return checked
  Column { ..checked, lone: Lone { ..lone, powers } }
}

// Lowers a band's top until no chip but this one answers there.
fn trim(band: Band, chip: ChipId?) -> Band? {
  claim if succeeds and result is some(kept) {
    kept.low == band.low
      and kept.high <= band.high
      and hears_other_than(chip, kept.high) returned false
  }

  claim if succeeds {
    every power in band.low..=band.high {
      has_power(result, power) or hears_other_than(chip, power) returned true
    }
  }

  for high in reverse band.low..=band.high {
    if not hears_other_than(chip, high) { return Band { low: band.low, high } }
  }

  none
}

fn hears_other_than(chip: ChipId?, power: Power) -> Bool {
  claim if succeeds and not result { Printer.listen(power).calls.size == 8 }
  claim if succeeds {
    result
      == any Printer.listen returned answer {
        answer is :several or answer is :one(reply) and reply.chip != chip
      }
  }

  for _ in 0..tries_in_silence {
    match listen(power) {
      :nothing => {}
      :one(reply) => if reply.chip != chip { return true }
      :several => return true
    }
  }

  false
}
