// A set of wants that can all arrive in time, for a search to add to and take from.
//
// Each distinct room is a stage, and a file is due at the earliest stage of the chosen wants that
// need it. The set fits if, at every stage, all that's due by then fits in that stage's room, and
// the wants that are tied to each night fit in that night.
import ./demand { Demand }

pub type Load {
  demand: read Demand,
  rooms: List<Int>,         // by stage, rising
  stages: List<Size>,       // by want
  due: List<Size>,          // by file: its stage, or one past the last if no chosen want needs it
  bytes_due: List<Int>,     // by stage, with one more for the files that aren't needed
  nights_spare: List<Int>,  // by night: what's left once the wants that are tied to it are in
  nights_worth: List<Int>,  // by night: what those wants are worth
  moves: List<Move> = [],
  move_counts: List<Size> = [],  // how many moves there were before each chosen want's
  pub readonly chosen: List<Size> = [],
  pub readonly worth: Int = 0,
  pub readonly steps: Int = 0,  // the work done so far, by which a search limits itself
}

type Move { file: Size, from_stage: Size }

pub fn Load.new(demand: Demand) -> Load {
  // A tied want is in time if it fits in its night, so it just counts toward the next stage.
  var rooms = demand.wants.filter(want => want.night is none).map(want => want.room).sorted()
  rooms.dedup()
  stages: List<Size> = demand.wants.map(want => rooms.partition_point(room => room < want.room))
  due: List<Size> = List.filled(demand.sizes.size, rooms.size)
  var bytes_due = List.filled(rooms.size, 0)
  bytes_due.push(demand.sizes.sum(size => Int(size)))
  nights_worth = List.filled(demand.nights.size, 0)
  Load { demand, rooms, stages, due, bytes_due, nights_spare: demand.nights, nights_worth }
}

pub fn Load.bytes(self) -> Int { @bytes_due[..@rooms.size].sum() }

// Adds the want if everything then still fits, and returns whether it did.
pub fn Load.try_add(edit self, want: Size) -> Bool {
  if @demand.wants[want].night is some(night) {
    @steps += 1
    bytes = @demand.bytes_alone(@demand.wants[want])
    if bytes > @nights_spare[night] { return false }
    @nights_spare[night] -= bytes
    @nights_worth[night] += @demand.wants[want].worth
  }

  stage = @stages[want]
  @move_counts.push(@moves.size)
  @chosen.push(want)
  @worth += @demand.wants[want].worth
  for file in @demand.wants[want].files {
    if @due[file] <= stage { continue }
    @moves.push(Move { file, from_stage: @due[file] })
    @set_due(file, stage)
  }

  @steps += 1 + @demand.wants[want].files.size + @rooms.size
  if @fits() { return true }
  @remove_last()
  false
}

pub fn Load.remove_last(edit self) {
  want = @chosen.pop() else panic("there's a want to remove")
  move_count = @move_counts.pop() else panic("each chosen want has a count")
  @worth -= @demand.wants[want].worth
  if @demand.wants[want].night is some(night) {
    @nights_spare[night] += @demand.bytes_alone(@demand.wants[want])
    @nights_worth[night] -= @demand.wants[want].worth
  }

  while @moves.size > move_count and @moves.pop() is some(move) {
    @set_due(move.file, move.from_stage)
  }
}

pub fn Load.clear(edit self) {
  while not @chosen.is_empty() { @remove_last() }
}

pub fn Load.has_file(self, file: Size) -> Bool { @due[file] < @rooms.size }

// Adds each of these wants that fits, starting with the cheapest for its worth. A file costs
// nothing if the load has it, and otherwise its size is split among those of them that need it.
pub fn Load.fill(edit self, wants: [Size]) {
  users = @demand.users(wants)
  var by_price = List<(F64, Size)>()
  for want in wants {
    var cost = 0.0
    for file in @demand.wants[want].files {
      if not @has_file(file) { cost += F64(@demand.sizes[file]) / F64(users[file]) }
    }

    by_price.push((cost / F64(@demand.wants[want].worth), want))
  }

  by_price.sort_by(((price, _)) => price)
  @steps += users.size + wants.size * steps_to_sort_a_want
  for (_, want) in by_price { _ = @try_add(want) }
}

const steps_to_sort_a_want = 50

fn Load.set_due(edit self, file: Size, stage: Size) {
  @bytes_due[@due[file]] -= @demand.sizes[file]
  @bytes_due[stage] += @demand.sizes[file]
  @due[file] = stage
}

fn Load.fits(self) -> Bool {
  var bytes = 0
  for stage, room in @rooms {
    bytes += @bytes_due[stage]
    if bytes > room { return false }
  }

  true
}

// A want, with the bytes of the files that no other want needs.
pub data Candidate { want: Size, worth: Int, own_bytes: Int }

const fraction_scale = 1024

// Adding any of these candidates can't take the load's worth above this. It's what they'd add if
// shared files were free and part of a bundle were worth its share. The candidates have to be in
// order of worth per own byte, with the highest first. The wants that are tied to a night count
// for no more than its limit between them.
pub fn Load.ceiling(edit self, candidates: [Candidate], limits: [Int]) -> Int {
  var spare = List<Int>(), bytes = 0
  for stage, room in @rooms {
    bytes += @bytes_due[stage]
    spare.push(room - bytes)
  }

  var unearned = List.filled_by(limits.size, night => limits[night] - @nights_worth[night])
  var whole = @worth, fractions = 0
  for candidate in candidates {
    var worth = candidate.worth, own_bytes = candidate.own_bytes
    if @demand.wants[candidate.want].night is some(night) {
      worth = min(worth, unearned[night])
      unearned[night] -= worth
      own_bytes = own_bytes.mul_div(worth, candidate.worth, :down)
        else panic("a part is no larger than the whole")
    }

    stage = @stages[candidate.want]
    taken = min(own_bytes, spare[stage..].min() else panic("a want has a stage"))
    for edit left in spare[stage..] { left -= taken }
    if taken == own_bytes {
      whole += worth
    } else if taken > 0 {
      fractions += (candidate.worth * fraction_scale).mul_div(taken, candidate.own_bytes, :up)
        else panic("a part is worth no more than the whole")
    }
  }

  @steps += (1 + candidates.size) * (1 + @rooms.size) + limits.size
  whole + fractions / fraction_scale
}
