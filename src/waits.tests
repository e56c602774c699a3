// Tests of how long a labeler waits for their answers to be saved. Computing takes no time in a
// simulation, so a slow disk stands for whatever makes one page slower to save than another.
import sim
import tasks
import server/scenarios { TestClient, set_disk_fault }
import ./clients { answer, hire, take_page, with_server }
import ./pets { truth }

with scenarios

fn time(action: fn()) -> Duration {
  began = Clock.monotonic()
  action()
  Clock.monotonic() - began
}

fn time_answer(labeler: TestClient, project: Str, disk_delay: Duration) -> Duration {
  page = take_page(labeler, project) else panic("there's work")
  set_disk_fault(if disk_delay == 0s { :ok } else { :slow(disk_delay) })
  wait = time(() => { expect answer(labeler, project, page, truth).status() == 204 })
  set_disk_fault(:ok)
  wait
}

// A simulated save takes 2 ms. So a delay of 1 ms is hidden, and one of 2 ms takes it 1 ms too far.
test "the wait shows only as much of a save as goes past 3 ms, whatever the cause" {
  set_time_limit(120s)
  sim.set_max_delay(0ms)  // Otherwise the disk's own 2 ms a call makes every save a slow one.
  (delay, shown) = each((1ms, 0ms), (2ms, 1ms))
  with_server(() => {
    (ann, project) = pets.set_up(items: 4_800, tests: 20)
    bo = hire(ann, project, "bo")
    waits = List.filled_by(
      240,
      _ => (time_answer(bo, project, delay) - shown, time_answer(bo, project, 0s)),
    )
    slower = waits.sum(((delayed, _)) => waits.count(((_, usual)) => delayed > usual))
    quicker = waits.sum(((delayed, _)) => waits.count(((_, usual)) => delayed < usual))

    // Five standard deviations either way. Simulated waits are whole milliseconds, so many tie.
    expect 37 <= 50 + 50 * (slower - quicker) / (240 * 240) <= 63
  })
}

test "on a disk that's too slow for that, the wait still varies by much more than a test adds" {
  sim.set_max_delay(0ms)
  with_server(() => {
    (ann, project) = pets.set_up(items: 400, tests: 20)
    bo = hire(ann, project, "bo")
    waits = List.filled_by(40, _ => time_answer(bo, project, 20ms)).sorted()
    expect waits[35] - waits[4] >= 3ms
  })
}

test "one labeler's wait doesn't hold up the rest" {
  with_server(() => {
    (ann, project) = pets.set_up(items: 200, tests: 20)
    team = List.filled_by(40, i => hire(ann, project, "labeler{i}"))
    pages = team.map(labeler => take_page(labeler, project) else panic("there's work"))
    waits = tasks.map_index(40, i => time(() => {
      expect answer(team[i], project, pages[i], truth).status() == 204
    }))

    // The simulation's own delays take some of this. In a queue, the last would wait over 120 ms.
    expect waits.all(wait => wait <= 20ms)
  })
}
