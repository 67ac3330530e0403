// Copies a BusyTree to the test's disk, by the steps that `copy_tree` takes with a real source.
import ./busy_tree { BusyTree, read_size }
import ./chart { Chart }
import ./chase { Chase }
import ./destination { reserve }
import ./earlier { Earlier }
import ./history { History }
import ./inventory { Inventory }
import ./outcome { Outcome, lay_out }
import ./plan { Plan }
import ./source { Source }
import ./workshop { Workshop }

pub data Options {
  destination: Path = "backup",
  since: Path? = none,
  is_read_only: Bool = false,
  time_limit: Duration = forever,
  buffer_size: Size = read_size,  // With a larger one, the chase never catches up during a reading.
}

pub data Run { chart: Chart, inventory: Inventory, history: History, plan: Plan, account: Text }

pub fn run_on(edit tree: BusyTree, options: Options = Options {}) -> Run {
  run_and_pause(edit tree, options, () => {})
}

// Calls `after_chase` while the pieces have yet to be arranged.
pub fn run_and_pause<E>(edit tree: BusyTree, options: Options, after_chase: fn() fails E) -> Run {
  earlier = options.since.map(path => Earlier.open(path))
  destination = reserve(options.destination)
  workshop = Workshop.open(destination, options.is_read_only)
  if earlier is some(base) { base.check_source(tree.top()) }
  var chase = Chase(tree.top(), workshop, options.time_limit, options.buffer_size, earlier)
  chase.run(edit tree)
  after_chase()

  Outcome { plan, record, account } = lay_out(workshop, edit chase, earlier)
  workshop.deliver(plan, account.full_text, record, () => {})
  Run {
    chart: chase.chart,
    inventory: chase.inventory,
    history: chase.history,
    plan,
    account: account.full_text,
  }
}
