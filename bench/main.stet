// Prints how full each workload gets the heap, what it wastes, and how long its calls take.
import window_heap { Setup }
import ./workload { Run, Workload, workloads }

const seeds = 20
const requests = 100_000

fn report(workload: Workload) {
  var full = 0.0, least_full = 100.0, wasted = 0, refused = 0, elapsed = 0s
  for seed in 0..seeds {
    var run = Run.new(workload, seed)
    run.fill()
    full += run.percent_full()
    least_full = min(least_full, run.percent_full())

    run = Run.new(workload, seed)
    start = Clock.monotonic()
    refused += run.churn(50, requests)
    elapsed += Clock.monotonic() - start
    wasted += run.heap.usage().wasted
  }

  columns = [
    "{(full / F64(seeds)).to_fixed(1)}%",
    "{least_full.to_fixed(1)}%",
    "{(100.0 * F64(wasted) / F64(seeds * workload.setup.heap_size)).to_fixed(1)}%",
    "{(100.0 * F64(refused) / F64(seeds * requests)).to_fixed(3)}%",
    "{elapsed.micros() * 1000 / (seeds * requests)} ns",
  ]

  print_row(workload.name, columns)
}

fn print_row(name: Str, columns: [Text]) {
  Console.print(name.pad_end(30) + columns.map(column => column.pad_start(11)).join(""))
}

// Far more than a controller has, to show how the time grows.
fn report_large() {
  setup = Setup { task_count: 256, heap_size: 1 << 30 }
  var run = Run.new(Workload { name: "large", setup, max_size_order: 12, shared_percent: 10 }, 0)
  start = Clock.monotonic()
  refused = run.churn(50, 4_000_000)
  nanoseconds = (Clock.monotonic() - start).micros() / 4000
  Console.print(
    "1 GiB, 256 tasks: {run.live.size} live blocks, {refused} refused, {nanoseconds} ns"
  )
}

fn main() {
  Console.print("{"".pad_end(30)}  full at first refusal    churning at 50% full")
  print_row("", ["mean", "least", "wasted", "refused", "alloc+free"])
  for workload in workloads { report(workload) }
  report_large()
}
