// The order in which files cross the link.
import ./demand { Demand, Want }

pub data Slot {
  file: Size,
  want: Size,  // the first want to need the file
  end: Int,    // the bytes that have been copied when this file is complete
}

pub spec fn is_on_time(want: Want, queue: [Slot]) -> Bool {
  every file in want.files {
    any slot in queue { slot.file == file and slot.end <= want.room }
  }
}

// A file is complete once its bytes have followed all those ahead of it.
pub spec fn is_back_to_back(queue: [Slot], sizes: [Size]) -> Bool {
  every at, slot in queue {
    start = if at == 0 { 0 } else { queue[at - 1].end }
    slot.file < sizes.size and slot.end == start + sizes[slot.file]
  }
}

// Lines up the files of the chosen wants, in the order given, except that those among `first` go
// ahead of the rest. Returns none if one would be late.
pub fn line_up(demand: Demand, chosen: [Size], first: Set<Size> = Set()) -> List<Slot>? {
  // All of each chosen bundle's files are complete by its deadline.
  claim if result is some(queue) {
    every want in chosen {
      want < demand.wants.size and is_on_time(demand.wants[want], queue)
    }
  }

  // Every file in the queue belongs to a chosen bundle.
  claim if result is some(queue) {
    every slot in queue {
      chosen.has(slot.want) and demand.wants[slot.want].files.has(slot.file)
    }
  }

  claim if result is some(queue) { is_back_to_back(queue, demand.sizes) }

  // No file is in the queue twice.
  claim if result is some(queue) {
    every at in 0..queue.size {
      every ahead in 0..at { queue[ahead].file != queue[at].file }
    }
  }

  var queue = List<Slot>(), places = Map<Size, Size>()
  for want in chosen {
    for file in demand.wants[want].files {
      invariant is_indexed(queue, places) and is_back_to_back(queue, demand.sizes)

      if first.has(file) and not places.has(file) {
        places[file] = queue.size
        queue.push(Slot { file, want, end: total(queue) + demand.sizes[file] })
      }
    }
  }

  for turn, want in chosen {
    Want { files, room, .. } = demand.wants[want]
    for at, file in files {
      invariant is_indexed(queue, places) and is_back_to_back(queue, demand.sizes)
      invariant every done in chosen[..turn] { is_within_room(demand.wants[done], queue, places) }
      invariant every done in files[..at] { ends_by(room, done, queue, places) }

      if not places.has(file) {
        places[file] = queue.size
        queue.push(Slot { file, want, end: total(queue) + demand.sizes[file] })
      }

      place = places.get(file) else panic("the file is in the queue by now")
      if queue[place].end > room { return none }
    }
  }

  queue
}

spec fn is_indexed(queue: [Slot], places: Map<Size, Size>) -> Bool {
  (every at, slot in queue { places.get(slot.file) == at })
    and every file, at in places { at < queue.size and queue[at].file == file }
}

spec fn ends_by(room: Int, file: Size, queue: [Slot], places: Map<Size, Size>) -> Bool {
  places.get(file) is some(at) and at < queue.size and queue[at].end <= room
}

spec fn is_within_room(want: Want, queue: [Slot], places: Map<Size, Size>) -> Bool {
  every file in want.files { ends_by(want.room, file, queue, places) }
}

pub fn total(queue: [Slot]) -> Int { queue.last()?.end else 0 }
