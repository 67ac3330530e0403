// ticket-copy SOURCE DESTINATION [--since EARLIER] [--read-only]
import cli
import error
import io
import system
import unix
import ./chart { Chart }
import ./chase { Chase }
import ./destination { Destination, reserve }
import ./earlier { Earlier }
import ./inventory { Inventory }
import ./linux { LinuxSource }
import ./outcome { Outcome, lay_out }
import ./source { Source }
import ./stamps
import ./top_folder { TopFolder }
import ./watches { Watches }
import ./workshop { Workshop }

// Copies a tree of tickets while they're being moved among queues. Exits with 0 if the copy is
// complete, with 1 if it's incomplete, and with 2 if there is none.
data Options {
  source: cli.File,  // the folder that holds the queues
  destination: cli.File,  // a new folder, for the copy and its account
  give_up_after: Duration?,  // deliver an incomplete copy if the chase takes longer, such as 10m
  since: cli.File?,  // share unchanged files with this earlier destination, and say what changed
  read_only: Bool,  // give the copied files no write permission
}

Options is cli.Cli {
  source as "SOURCE",
  destination as "DESTINATION",
  give_up_after as "--give-up-after TIME",
  since as "--since EARLIER",
  read_only as "--read-only"
}

// By the time that it's used, a path may lead to someone else's folder. So no tree is removed by
// its path, and only the folder that's being reserved is opened by one to be changed. The earlier
// copy is opened that way too, but only for links to be made from it.
claim never uses io.remove_tree
claim never uses io.Folder.open_to_edit except [reserve, Earlier.open]
claim never uses io.Folder.open_or_create

// Other programs mustn't be kept from their files. So no lock is taken, and a lease only for a
// stamp.
claim never uses Disk.lock
claim never uses FileControl.flock
claim never uses FileInfo.has_writer_in except [stamps.of_file]
claim never uses stamps.of_file except [LinuxSource.stamp]

// Events are read in just one place, and once each time, so none can be read and then dropped.
claim before LinuxSource.catch_up(_) inside Chase.catch_up { LinuxSource.catch_up never called }

fn main() -> u8 {
  claim every run(_) returned is_complete {
    result == if is_complete { 0 } else { 1 }
  }

  claim if run failed _ { result == 2 }

  options = cli.read<Options>("ticket-copy") catch e { return cli.report(e) }
  is_complete = run(options) catch e { return report_failure("{e}") }
  if is_complete { 0 } else { 1 }
}

fn run(options: Options) -> Bool {
  // It returns true just if what it delivered is complete.
  claim if succeeds {
    any Workshop.deliver(_, plan, _, _, _) returned _ { result == plan.is_complete() }
  }

  // The run's start is the real time.
  claim before LinuxSource.open(_, _, _, _, start) { Process.read_clock(:wall) returned start }

  // The workshop makes files read-only just if that was asked for.
  claim before Workshop.open(_, is_read_only) { is_read_only == options.read_only }

  // An earlier copy is checked before anything is made, which could be inside it.
  claim before reserve(_) { open_earlier returned _ }

  began = Process.read_clock(:wall)
  real_source = io.real_path(options.source.path())
  if is_within(real_parent(options.destination.path()), real_source) {
    fail error.other("the destination can't be inside the source")
  }

  earlier = open_earlier(options, real_source)
  destination = reserve(options.destination.path())
  copy_tree(options, real_source, destination, earlier, began) catch e {
    // Loose pieces are of no use to anyone.
    destination.discard() catch left { _ = report_failure("{left}") }
    fail e
  }
}

// This comes before the destination is made, since making it in the earlier copy would change that.
fn open_earlier(options: Options, real_source: Str) -> Earlier? {
  earlier = Earlier.open((try options.since).path())
  if is_within(earlier.real_path, real_source) { fail earlier.refusal("it's inside the source") }

  if is_within(real_parent(options.destination.path()), earlier.real_path) {
    fail earlier.refusal("it would hold the destination")
  }

  earlier
}

fn real_parent(destination: Path) -> Text {
  parent = match FileInfo.open_parent(destination, :read) {
    :ok(opened) => opened
    :failed(reason) => fail io.error(destination, reason)
  }

  match FileInfo.real_path_of(parent) {
    :ok(path) => path
    :failed(reason) => fail io.error(destination, reason)
  }
}

// `io.is_within` would need the right to edit the source, which this program doesn't have.
fn is_within(real_path: Str, real_folder: Str) -> Bool {
  "{real_path}/".starts_with("{real_folder.trim_suffix("/")}/")
}

fn copy_tree(
  options: Options,
  real_source: Str,
  destination: Destination,
  earlier: Earlier?,
  began: Int,
) -> Bool {
  // Nothing that's seen is charted until the program has caught up with what could overtake it.
  claim before Chart.record_look(_, _, _, _) {
    after LinuxSource.look(_, _) returned _ { LinuxSource.catch_up returned _ }
  }

  claim before Chart.record_listing(_, _, _, _) {
    after LinuxSource.list(_) returned _ { LinuxSource.catch_up returned _ }
  }

  // What's translated is all that was just read.
  claim before Watches.translate(_, changes) { last LinuxSource.catch_up returned changes }

  // A listing is charted whole, and only for the very folder that was entered.
  claim before Chart.record_listing(_, folder, names, _) {
    last LinuxSource.enter returned entered
      and entered.0 == folder
      and last LinuxSource.list returned listed
      and listed == names
  }

  // No file is taken for new unless the source has just said that it is.
  claim before Inventory.note_new(_, id) { last LinuxSource.is_new(_, id) returned true }

  // Nothing is delivered unless the source was still in place when the chase had ended.
  claim before Workshop.deliver(_, _, _, _, _) {
    Chase.run returned _
      and after Chase.run(_, _) returned _ { TopFolder.check_in_place returned _ }
  }

  // Arranging and syncing can take long, so nothing is named unless it's in place after those too.
  claim before io.Folder.rename_new(_, _, _, _, _) {
    after io.Folder.sync_tree(_, _) returned _ { TopFolder.check_in_place returned _ }
  }

  // No record is left until the births in it have been waited out.
  claim before Workshop.deliver(_, _, _, _, _) {
    after Chase.run(_, _) returned _ { LinuxSource.outlast_births called }
  }

  // Nothing is built on a copy of another source.
  claim before Chase.run(_, _) {
    earlier is none
      or (last LinuxSource.top returned top and Earlier.check_source(_, top) returned _)
  }

  workshop = Workshop.open(destination, options.read_only)
  (marker_folder, marker_path) = destination.make_marker_folder()
  var tree = LinuxSource.open(options.source.path(), real_source, marker_folder, marker_path, began)
  if earlier is some(base) { base.check_source(tree.top()) }
  var chase = Chase(tree.top(), workshop, options.give_up_after else forever, earlier: earlier)
  chase.run(edit tree) catch e {
    tree.top_folder.check_in_place()  // If the source has gone, that's the cause.
    fail e
  }

  tree.top_folder.check_in_place()

  Outcome { plan, record, account } = lay_out(workshop, edit chase, earlier)
  tree.outlast_births()
  workshop.deliver(plan, account.full_text, record, () => tree.top_folder.check_in_place())

  // The account has the summary too, and the exit code has to say what was delivered.
  io.write_stdout("{account.summary}\n") catch e {
    _ = report_failure("can't print the summary: {e}")
  }

  plan.is_complete()
}

fn report_failure(message: Str) -> u8 {
  io.report(2, "ticket-copy: {system.unquoted_line(message)}")
}
