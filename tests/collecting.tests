// A garbage collector empties and erases blocks in a task of its own, and the housekeeping loop
// passes its notices on between runs.

import retirement { Drive, Notice, Queue, Reading }
import runs
import sim
import tasks
import ./fake_drive {
  FakeDrive, Flash, blocks, copy_unreliably, expect_each_listed_once, is_about, new_queue,
  read_block,
}

with Drive, Flash = FakeDrive {}, Notices = NoticeBoard {}

const block_count = 3

port Notices {
  post(notice: Notice)
  deliver() -> List<Notice>
  was_delivered(reading: Reading) -> Bool
}

shared type NoticeBoard { posted: List<Notice> = [], delivered: List<Notice> = [] }

NoticeBoard is Notices {
  fn post(edit self, notice: Notice) { @posted.push(notice) }

  fn deliver(edit self) -> List<Notice> {
    @delivered.extend(@posted)
    replace(edit @posted, [])
  }

  fn was_delivered(self, reading: Reading) -> Bool {
    @delivered.any(notice => is_about(notice, reading))
  }
}

fn collect_garbage() {
  for block in [2, 0, 2, 1] {
    notice = Notice { block, generation: Drive.erase_generation(block), note: "garbage collection" }
    Notices.post(notice)
    _ = tasks.sleep(Sim.below(4) * 1s)
    Flash.erase(block)
    _ = tasks.sleep(Sim.below(2) * 1s)
  }
}

fn check_and_copy(reading: Reading) {
  if Notices.was_delivered(reading) { panic("started on data that was moved elsewhere") }
  _ = tasks.sleep(1s)
  copy_unreliably(reading.block)
}

// Returns how many moves were called off.
fn pass_on_notices(edit queue: Queue) -> Size {
  var count: Size = 0
  for notice in Notices.deliver() {
    is_pending = queue.pending().any(move => is_about(notice, move.reading))
    expect queue.report_moved(notice) == if is_pending { :called_off } else { :not_pending }
    if is_pending { count += 1 }
  }

  count
}

fn keep_house() {
  runs.keeping(() => {
    var queue = new_queue(), queued = List<Reading>(), called_off = 0
    for _ in 0..6 {
      for block in 0..block_count {
        reading = read_block(block)
        if queue.report(reading, () => check_and_copy(reading)) == :queued { queued.push(reading) }
      }

      _ = tasks.sleep(1s)
      called_off += pass_on_notices(edit queue)
      queue.run_while_idle()
    }

    expect_each_listed_once(queue, queued)
    expect queue.dropped().count(move => move.status is :called_off(_)) == called_off
    expect Flash.copied == blocks(queue.completed())
  })
}

test "no move starts after its notice, or is lost or listed twice, while blocks are collected" {
  simulate(() => { _ = tasks.all(() => keep_house(), () => collect_garbage()) })
}
