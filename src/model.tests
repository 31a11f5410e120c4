// A slow model of one performer's statement. It follows README.md and NOTES.md, and calls none of
// the program's calculations.
import ./worlds { Cap, Leg, Member, Slip, Town, World, offsets }

pub data Model { world: World, member: Member, calendar: List<Leg>, joined: Int, left: Int }

pub fn Model.new(world: World, member: Member) -> Model {
  (calendar, joined) = (world.calendar(), world.joined(member))
  left = min(joined + (member.extra_days else calendar.size), calendar.size - 1)
  Model { world, member, calendar, joined, left }
}

fn Model.leg(self, at: Int) -> Leg? {
  if @joined <= at <= @left { @calendar[at] } else { none }
}

fn Model.absence(self, at: Int) -> worlds.Away? {
  for (start, away) in @member.dated_absences() {
    if start <= at < start + away.days { return away }
  }

  none
}

pub fn Model.bed(self, at: Int) -> Town {
  if @absence(at)?.town is some(town) { return town }
  if @leg(at) is some(leg) and leg.bed() is some(town) { town } else { @member.home }
}

pub fn Model.kind(self, at: Int) -> Text {
  leg = @leg(at) else return "off_tour"
  if leg.activity != :layoff and @absence(at) is some(away) { return away.reason.name }
  leg.activity.name
}

// Every day that the performer's record has.
pub fn Model.record(self) -> List<Int> {
  var first = @joined, last = @left
  for (start, away) in @member.dated_absences() {
    first = min(first, start)
    last = max(last, start + away.days - 1)
  }

  offsets(first, last + Int(@bed(last) != @member.home))
}

pub fn Model.works(self, at: Int) -> Bool { @kind(at) is "show" | "rehearsal" | "travel" }

fn Model.is_kept(self, at: Int) -> Bool { @works(at) or @kind(at) is "rest" | "sick" }

// `counting` is a word from rules.csv or limits.csv.
pub fn Model.counts(self, at: Int, counting: Str, towns: [Town]) -> Bool {
  ends_inside = [@bed(at - 1), @bed(at)].count(town => towns.has(town))
  match counting {
    "any_part" => ends_inside >= 1
    "whole_day" => ends_inside == 2
    "midnight" => towns.has(@bed(at))
    "duty" => towns.has(@bed(at)) and @works(at)
    else => panic("that isn't a way to count days")
  }
}

pub data Paid { town: Town, is_travel: Bool, cents: Int }

pub fn Model.allowance(self, at: Int) -> Paid? {
  (morning, night) = (@bed(at - 1), @bed(at))
  town = if night == @member.home and @is_kept(at - 1) { morning } else { night }
  if not @is_kept(at) or town == @member.home { return none }

  // These are the rates of `World.files`, in cents.
  (daily, travel) = match town {
    :east_bay => if at < 4 { (8000, 6000) } else { (8400, 6300) }
    :east_port => (9200, 6900)
    :north_port => (7000, 5000)
    :south_hill => (10000, 7500)
  }

  is_travel = morning != night
  Paid { town, is_travel, cents: if is_travel { travel } else { daily } }
}

pub data Part { town: Town, duty_days: Int, cents: Int }

pub fn Model.parts(self, slip: Slip) -> List<Part> {
  worked =
    offsets(slip.from, slip.from + slip.extra_days).filter(at => @works(at)).map(at => @bed(at))
  if slip.fee_at is not none or worked.is_empty() {
    return [Part { town: slip.fee_at else @member.home, duty_days: 0, cents: slip.cents }]
  }

  var towns = List<Town>()
  for town in worked { towns.push_unique(town) }

  whole = Int(slip.cents)
  var parts = towns.map(town => {
    duty_days = worked.count(other => other == town)
    Part { town, duty_days, cents: whole * duty_days / worked.size }
  })

  // The sort is stable, so a tie goes to the town that was worked first.
  odd_cents = whole - parts.sum(part => part.cents)
  by_remainder =
    offsets(0, parts.size - 1).sorted_by(i => -(whole.abs() * parts[i].duty_days % worked.size))
  for i in by_remainder[..odd_cents.abs()] { parts[i].cents += whole.sign() }
  parts
}

pub fn Model.is_bound(self, cap: Cap) -> Bool {
  not (cap.applies_to == :visitors and cap.regions().has(@member.home.region))
}

// The days of the record that count toward a limit.
pub fn Model.counted(self, cap: Cap) -> List<Int> {
  towns = Town.all.filter(town => cap.regions().has(town.region))
  @record().filter(at => @counts(at, cap.counting.name, towns))
}

// Pairs each day of the record with the count of the window that ends on it.
pub fn Model.windows(self, cap: Cap) -> List<(Int, Int)> {
  counted = @counted(cap)
  @record().map(end => (end, counted.count(at => end - cap.window() < at <= end)))
}

pub data Warning { from: Int, to: Int, first_over: Int?, peak: Int, peak_from: Int, peak_to: Int }

// Cuts a run of windows, each an end and a count, where its second and later breaches begin.
fn by_breach(run: [(Int, Int)], cap: Cap) -> List<List<(Int, Int)>> {
  over = run.filter(((_, used)) => used > cap.max_days()).map(((end, _)) => end)
  starts = over.filter(end => not over.has(end - 1))
  run.group_by(((end, _)) => max(starts.count(start => start <= end), 1)).values()
}

pub fn Model.warnings(self, cap: Cap) -> List<Warning> {
  if not @is_bound(cap) { return [] }

  record = @record()
  var warnings = List<Warning>()
  runs = @windows(cap).split_where(((_, used)) => used < cap.warn_at)
  for run in runs.flat_map(whole => by_breach(whole, cap)) {
    peak = run.map(((_, used)) => used).max() else continue
    peak_to = run.filter(((_, used)) => used == peak)[0].0
    warnings.push(Warning {
      from: run[0].0,
      to: run[run.size - 1].0,
      first_over: run.filter(((_, used)) => used > cap.max_days()).map(((end, _)) => end).min(),
      peak,
      peak_from: max(peak_to + 1 - cap.window(), record[0]),
      peak_to,
    })
  }

  warnings
}
