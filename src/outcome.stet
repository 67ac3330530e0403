// Turns a chase that has ended into a tree that's ready to be delivered.
import ./account { Account }
import ./chase { Chase }
import ./earlier { Earlier }
import ./plan { Plan }
import ./record { Record }
import ./workshop { Workshop }

pub data Outcome { plan: Plan, record: Record, account: Account }

// The account comes last, since arranging may have to copy a file that was shared.
pub fn lay_out(workshop: Workshop, edit chase: Chase, earlier: Earlier?) -> Outcome {
  top = chase.chart.top
  plan = Plan(chase.chart, chase.inventory)
  stored = workshop.arrange(plan, edit chase.inventory, top)
  record = Record(plan, chase.inventory, top, stored)
  changes = earlier.map(base => base.changes_in(record, chase.inventory, top))
  report = account.describe(plan, chase.inventory, chase.history, changes)
  Outcome { plan, record, account: report }
}
