import retirement { Drive, Reading }
import runs
import tasks
import ./fake_drive {
  FakeDrive, Flash, blocks, new_queue, quick_queue, read_block, read_with_level, report,
  started_blocks, threshold,
}

with Drive, Flash = FakeDrive {}

test "a reading is only critical above both its level and its threshold" {
  runs.keeping(() => {
    var queue = new_queue()
    expect report(edit queue, Reading { ..read_block(0, 35), critical_level: 30 }) == :healthy
    expect report(edit queue, Reading { ..read_block(1, 41), critical_level: 30 }) == :queued
    expect report(edit queue, read_with_level(2, 60)) == :queued
    expect report(edit queue, read_with_level(3, 61)) == :queued
    expect report(edit queue, read_block(4, 500)) == :queued
    expect blocks(queue.pending().filter(move => move.is_urgent())) == [3, 1]
  })
}

test "a climbing block is escalated once, and keeps its first reading and handler" {
  runs.keeping(() => {
    var queue = new_queue()
    verdicts = [45, 50, 71, 65, 30].map(bits => {
      queue.report(read_with_level(7, bits), () => Flash.copy_out(bits))
    })

    reason = "45 corrected bits, over the threshold of 40, risen to 71; urgent (critical level 60)"
    expect verdicts == [:queued, :already_pending, :escalated, :already_pending, :healthy]
    expect queue.pending().map(move => move.reason()) == [reason]

    queue.run_while_idle()
    expect Flash.copied == [45] and queue.completed().map(move => move.reason()) == [reason]
  })
}

test "a reading below the worst count can escalate, and the first level to do so is kept" {
  runs.keeping(() => {
    var queue = new_queue()
    _ = report(edit queue, read_block(7, 90))
    expect report(edit queue, read_with_level(7, 60)) == :already_pending
    expect report(edit queue, read_with_level(7, 61)) == :escalated

    critical_level = each(none, some(50), some(99))
    expect report(edit queue, Reading { ..read_block(7, 91), critical_level }) == :already_pending
    expect queue.pending()[0].reason()
      == "90 corrected bits, over the threshold of 40, risen to 91; urgent (critical level 60)"
  })
}

test "a critical reading that's outdated, or of moved data, changes nothing" {
  runs.keeping(() => {
    var queue = new_queue()
    _ = report(edit queue, read_with_level(1, 45))
    queue.run_while_idle()
    _ = report(edit queue, read_with_level(2, 45))
    before = (queue.pending(), queue.completed())
    expect report(edit queue, read_with_level(1, 71)) == :already_moved
    expect report(edit queue, Reading { ..read_with_level(2, 71), generation: 1 }) == :outdated
    expect (queue.pending(), queue.completed()) == before
  })
}

test "an escalated move keeps its failures and waits out its delay, holding up nothing" {
  runs.keeping(() => {
    var queue = quick_queue()
    started = Clock.monotonic()
    _ = report(edit queue, read_with_level(7, 45))
    Flash.set_failing(true)
    queue.run_while_idle()
    _ = tasks.sleep(10ms)
    queue.run_while_idle()

    _ = tasks.sleep(5ms)
    Flash.set_failing(false)
    expect report(edit queue, read_with_level(7, 71)) == :escalated
    _ = report(edit queue, read_with_level(8, 41))
    queue.run_while_idle()
    _ = tasks.sleep(14ms)
    queue.run_while_idle()
    expect started_blocks() == [7, 7, 8]

    _ = tasks.sleep(1ms)
    Flash.set_failing(true)
    Flash.set_reason("ECC")
    queue.run_while_idle()
    move = queue.pending()[0]
    expect move.status == :pending(started + 70ms)
    expect move.reason().ends_with("; urgent (critical level 60); failed 3 times (last: ECC)")
  })
}
