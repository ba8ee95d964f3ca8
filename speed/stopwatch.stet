// What the checks of speed share. Only a built program has a real clock.
import pintable { Delivery, Refusal, Table }

// About one frame of a show.
pub const frame_time = 20ms

// Other work on the machine can only add to a time, so this returns the least of three tries. It
// stops at the first that's under `quick_enough`.
pub fn best_of_three(quick_enough: Duration, attempt: fn() -> Duration fails Refusal) -> Duration {
  var least = forever
  for _ in 0..3 {
    least = min(least, attempt())
    if least < quick_enough { break }
  }

  least
}

// Runs a tick, and returns the least that it takes.
pub fn timed_tick(edit table: Table) -> Duration {
  before = copy table
  best_of_three(0s, () => {
    table = before
    time_of(() => table.tick())
  })
}

fn time_of(work: fn()) -> Duration {
  start = Clock.monotonic()
  work()
  Clock.monotonic() - start
}

// Times the ticks of a show, and keeps the least that each has taken in any try.
pub type Stopwatch {
  limit: Duration,
  times: List<Duration> = [],
  count: Int = 0,
  spent: Duration = 0s,
}

pub fn Stopwatch.new(limit: Duration) -> Stopwatch { Stopwatch { limit } }

pub fn Stopwatch.total(self) -> Duration {
  Duration.from_ms(@times.sum(time => time.micros()) / 1000)
}

// The slowest tick, apart from the first few.
pub fn Stopwatch.slowest(self, first_ticks: Int) -> Duration {
  @times[first_ticks..].max() else panic("the show has no later ticks")
}

pub fn Stopwatch.tick(edit self, edit table: Table) -> ignorable List<Delivery> {
  start = Clock.monotonic()
  deliveries = table.tick()
  time = Clock.monotonic() - start
  if @count == @times.size { @times.push(time) }
  @times[@count] = min(@times[@count], time)
  @count += 1
  @spent += time
  if @spent > @limit * 5 { panic("the show is far over its limit of time") }
  deliveries
}

// Checks that a show keeps to a limit, and that each of its ticks keeps to another, apart from the
// first few. It gets three tries, and has to be the same in each.
pub fn check_show(
  title: Str,
  limit: Duration,
  first_ticks: Int,
  show: fn(edit Stopwatch) fails Refusal,
  tick_limit: Duration = frame_time,
) {
  var watch = Stopwatch.new(limit)
  best = best_of_three(limit, () => {
    (watch.count, watch.spent) = (0, 0s)
    show(edit watch)
    total = watch.total()
    slowest = watch.slowest(first_ticks)
    Console.print("{title}: {total} in all, and {slowest} for the slowest later tick")
    if slowest < tick_limit { total } else { forever }  // A try with a slow tick doesn't count.
  })

  if best >= limit { panic("the show crawls") }
}
