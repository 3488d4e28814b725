import ./parser

fn run_text(text: Str, seed: Int) -> Simulation { run(parser.parse(text), seed) }

const cluster = "buckets 8\nclients 40 over 10s\ndownload 5s to 10s\nserver a 1\nserver b 1\n"

test "a cluster that's left alone has no detours" {
  outcome = run_text(cluster, 1).outcome
  expect outcome.count(:finished) == 40
  expect outcome.served_after.size == 1 and outcome.timeline.is_empty()
}

test "downloads outlive the drain of their server, which then leaves" {
  simulation = run_text(cluster + "at 5s drain a", 1)
  expect simulation.outcome.count(:finished) == 40
  expect simulation.outcome.served_after[1] > 0
  expect simulation.outcome.servers[0].fate is :left(drained, at)
    and drained == 5s
    and 10s < at < 18s
  expect simulation.controller.owned() == [0, 8]
}
