// These tests run the real main on a simulated machine.
import file_details
import sim
import tasks
import server/scenarios { CommandResult, main_host, read_file, run_command, write_file }
import ./entries { Mode }
import ./fake_births { Births }
import ./snapshots { Snapshot, snapshot }

fn with_tickets(scene: fn()) {
  files: List<(Str, [u8])> = [
    ("in/new/t1/note", "cold food"),
    ("in/new/t2/note", "late"),
    ("in/refunds/t3/note", "wrong order"),
  ]

  scenarios.run(main, autostart: false, files: files, scene)
}

fn snapshot_of(folder: Path) -> Snapshot { main_host().run_function(() => snapshot(folder)) }

fn contents_of(folder: Path) -> Map<Text, Text?> { snapshot_of(folder).contents }

fn names_in(folder: Path) -> List<Text> { main_host().run_function(() => io.list_names(folder)) }

// The run has to exit with 2 and change nothing. Returns its message.
fn refusal_of(arguments: Str) -> Text {
  before = contents_of(".")
  result = run_command(arguments)
  expect result == CommandResult { exit_code: 2, stderr: result.stderr }
  expect contents_of(".") == before
  result.stderr
}

// Holds the program up just before one of its file operations, for as long as `meanwhile` takes.
// That has no result if the program ends first.
fn run_paused<T>(
  arguments: Str,
  operation: Int,
  meanwhile: concurrent fn() -> T,
) -> (CommandResult, T?) {
  sim.pause_at_file_operation(operation, 1m, () => run_command(arguments), _ => meanwhile())
}

// Repeats the test with a pause before each file operation in turn, whose number is returned too.
fn pause_at_each_operation<T>(
  arguments: Str,
  limit: Int,
  meanwhile: concurrent fn() -> T,
) -> (Int, CommandResult, T?) {
  operation = each(1..=limit)
  (result, answer) = run_paused(arguments, operation, meanwhile)
  if operation == limit { expect answer is none }  // So no operation was left out.
  (operation, result, answer)
}

// Repeats the test with each call on the disk failing in turn. A run has to leave in out what its
// exit code says. Also returns whether it's the last run, in which nothing fails.
fn fail_each_call(arguments: Str, limit: Int) -> (CommandResult, Bool) {
  call = each(0..=limit)
  main_host().edit_disk(disk => { disk.failing_calls = [call] })
  result = run_command(arguments)
  main_host().edit_disk(disk => {
    if call == limit { expect not disk.failing_calls.is_empty() }  // So no call was left out.
    disk.failing_calls = []
  })

  match result.exit_code {
    0 => { expect names_in("out") == ["account.txt", "copy", "record"] }
    1 => { expect names_in("out") == ["account.txt", "incomplete"] }
    else => {
      expect result.exit_code == 2 and not names_in(".").has("out")
    }
  }

  (result, call == limit)
}

test "a quiet tree is copied" with scenarios {
  with_tickets(() => {
    result = run_command("in out")
    expect result.exit_code == 0 and result.stdout.starts_with("COMPLETE")
    expect names_in("out") == ["account.txt", "copy", "record"]
    expect read_file("out/account.txt") == result.stdout
    expect contents_of("out/copy") == contents_of("in")
  })
}

test "a ticket that moves before any one of the program's file operations is copied once"
    with scenarios {
  with_tickets(() => {
    before = contents_of("in")
    (_, result, _) = pause_at_each_operation(
      "in out",
      500,
      () => main_host().run_function(() => io.rename("in/refunds/t3", "in/new/t3")),
    )

    expect result.exit_code == 0
    expect [before, contents_of("in")].has(contents_of("out/copy"))
  })
}

test "the run fails if the source itself is replaced or removed during the chase" with scenarios {
  with_tickets(() => {
    before = contents_of("in")
    is_removed = each(false, true)
    (operation, result, was_chasing) = pause_at_each_operation(
      "in out",
      500,
      () => main_host().run_function(() => {
        if is_removed { io.remove_tree("in") } else { io.rename("in", "elsewhere") }
        io.make_folders("in")

        // The chase has begun, and has yet to copy the last note.
        io.exists("out/work/marker")
          and not io.exists("out/incomplete")
          and io.list_names("out/work/marker").size == 1
          and io.list_names("out/work/pieces").size < 3
      }),
    )

    if operation == 100 { expect was_chasing == true }
    if was_chasing == true or result.exit_code != 0 {
      expect result.exit_code == 2 and not names_in(".").has("out")
    } else {
      // It came before the source was opened, or after it had all been read.
      expect [contents_of("in"), before].has(contents_of("out/copy"))
    }
  })
}

type Stage = starting | preparing | copying | delivering

// Tells how far a run has come by what's in its destination.
fn stage_of(out: Path) -> Stage {
  if io.exists("{out}/account.draft") or io.exists("{out}/account.txt") { return :delivering }
  if io.exists("{out}/incomplete") { return :copying }
  if io.exists("{out}/work/marker") and not io.list_names("{out}/work/marker").is_empty() {
    return :copying
  }

  if io.exists(out) { :preparing } else { :starting }
}

// The working folder is /here. Each name leads to the source, which is that folder or one in it.
test "however the source is named, nothing is delivered once it has been taken away"
    with scenarios {
  set_time_limit(120s)
  files: List<(Str, [u8])> = [("/here/in/new/note", "cold food")]
  scenarios.run(main, autostart: false, files: files, () => {
    name = each(".", "./", "in/..", "/here", "in", "in/new/..")
    is_removed = each(false, true)
    (operation, result, stage) = pause_at_each_operation(
      "{name} /out",
      300,
      () => main_host().run_function(() => {
        if is_removed { io.remove_tree("/here") } else { io.rename("/here", "/elsewhere") }
        stage_of("/out")
      }),
    )

    if operation == 100 { expect stage == :copying }
    if stage is some(:preparing | :copying) { expect result.exit_code == 2 }
    if stage == :copying {
      expect result.stderr == "ticket-copy: the source itself was moved or removed\n"
    }

    if result.exit_code != 0 {
      expect result.exit_code == 2 and not names_in("/").has("out")
    }
  })
}

test "a pipe is left out and listed, and the copy is still complete" with scenarios {
  with_tickets(() => {
    main_host().run_function(() => file_details.make_pipe("in/new/pipe", 0o600))
    expect run_command("in out").exit_code == 0 and names_in("out/copy/new") == ["t1", "t2"]
    expect read_file("out/account.txt") is some(text)
      and text.ends_with("\nLeft out as a pipe, a socket or a device:\n  \"new/pipe\"\n")
  })
}

test "a file that can't be read makes the copy incomplete" with scenarios {
  with_tickets(() => {
    main_host().run_function(() => file_details.chmod("in/new/t2/note", 0))
    expect run_command("in out").exit_code == 1
    expect names_in("out") == ["account.txt", "incomplete"]
    expect read_file("out/incomplete/new/t1/note") == "cold food"
    expect read_file("out/account.txt") == """
      INCOMPLETE: what could be copied is in "incomplete".
      It has 5 folders, 2 files and 0 links.
      Entries chased: 0. File contents copied: 2. Rescans: 0.

      Why it's incomplete:
        "new/t2/note": access is denied

      """
  })
}

test "whichever one call on the disk fails, a copy that's called complete has everything"
    with scenarios {
  with_tickets(() => {
    source = contents_of("in")
    (result, _) = fail_each_call("in out", 500)
    expect contents_of("in") == source
    if result.exit_code == 0 { expect contents_of("out/copy") == source }
  })
}

test "a run that's held up past its time limit is never wrongly called complete" with scenarios {
  with_tickets(() => {
    (operation, result, _) =
      pause_at_each_operation("in out --give-up-after 10s", 500, () => tasks.sleep(20s))

    if operation == 100 { expect result.exit_code == 1 }
    if result.exit_code == 0 {
      expect contents_of("out/copy") == contents_of("in")
    } else {
      expect result.exit_code == 1 and result.stdout.starts_with("INCOMPLETE")
      expect names_in("out") == ["account.txt", "incomplete"]
      source = contents_of("in")
      for path, contents in contents_of("out/incomplete") { expect source[path] == contents }
    }
  })
}

test "a run that fails leaves nothing behind, and touches nothing that was there" with scenarios {
  with_tickets(() => {
    (arguments, message) = each(
      ("in/new in/refunds", "\"in/refunds\": it already exists"),
      ("in in/new/out", "the destination can't be inside the source"),
      ("missing out", "\"missing\": no such file or folder"),
    )

    expect refusal_of(arguments) == "ticket-copy: {message}\n"
  })
}

test "a run that meets a failing disk leaves a whole copy or nothing, and the source as it was"
    with scenarios {
  with_tickets(() => {
    // Once it's restored, this mode is in the way of removing the copy.
    main_host().run_function(() => file_details.chmod("in/new/t1", 0o555))
    before = contents_of(".")
    source = contents_of("in")
    change = each(0..=100)
    main_host().edit_disk(disk => { disk.failing_changes = [change] })
    result = run_command("in out")
    if change == 100 { expect result.exit_code == 0 }  // So no change was left out.
    if result.exit_code == 0 {
      expect contents_of("out/copy") == source and contents_of("in") == source
    } else {
      expect result.exit_code == 2 and contents_of(".") == before
    }
  })
}

test "running out of watches is a failure" with scenarios {
  with_tickets(() => {
    main_host().edit_disk(disk => { disk.max_watches = 3 })
    result = run_command("in out")
    expect result.exit_code == 2 and result.stderr.contains("max_user_watches")
    expect not names_in(".").has("out")
  })
}

test "a run that fails doesn't remove the copy that a later run has made in its place"
    with scenarios {
  with_tickets(() => {
    (first, second) = run_paused("in out", 100, () => {
      main_host().run_function(() => io.remove_tree("out"))
      run_command("in out")
    })

    expect first.exit_code == 2 and second?.exit_code == 0
    expect names_in(".").has("out") and contents_of("out/copy") == contents_of("in")
  })
}

test "whatever is put in the destination, or in its place, and whenever, is left as it was"
    with scenarios {
  with_tickets(() => {
    // These are the names that the program uses, so that it can't tell by them whose they are.
    main_host().run_function(() => {
      theirs = io.Folder.open_or_create("theirs")
      for path in ["work/marker", "work/pieces", "incomplete", "copy/new"] {
        theirs.make_folders(path)
      }

      theirs.save("account.txt", "theirs")
    })

    (from, to): (Path, Path) = each(("theirs", "out"), ("in", "out"), ("in", "out/in"))
    before = contents_of(from)
    (operation, _, was_put) = pause_at_each_operation(
      "in out",
      500,
      () => main_host().run_function(() => {
        if not io.exists("out") { return false }
        if io.exists(to) { io.rename(to, "aside") }
        io.rename(from, to)
        true
      }),
    )

    if operation == 100 { expect was_put == true }
    if was_put == true {
      expect main_host().run_function(() => io.exists(to)) and contents_of(to) == before
    }
  })
}

fn expect_copy(arguments: Str, counts: Str, copied: Int, since: Str? = none) {
  var stdout = """
    COMPLETE: the copy is in "copy".
    It has {counts} and 0 links.
    Entries chased: 0. File contents copied: {copied}. Rescans: 0.

    """

  if since is some(changes) { stdout.add("Since the earlier copy: {changes}.\n") }
  expect run_command(arguments) == CommandResult { exit_code: 0, stdout }
}

test "an upload that stopped before the run is copied like any file, and so is a fresh copy"
    with scenarios {
  files: List<(Str, [u8])> = [
    ("queues/new/t1/thread.txt", "cold food\n"),
    ("queues/new/t1/video.mp4.part", "half of a vi"),
    ("queues/new/t2/photo.jpg", ""),
    ("queues/closed/t3/thread.txt", "refunded\n"),
  ]

  scenarios.run(main, autostart: false, files: files, () => {
    expect_copy("queues monday", "5 folders, 4 files", copied: 4)
    expect_copy("monday/copy/new/t1 one-ticket", "0 folders, 2 files", copied: 2)
    expect_copy("monday with-account", "6 folders, 6 files", copied: 6)
    expect refusal_of("queues monday").contains("exists")
  })
}

fn expect_refusal(arguments: Str, message: Str) {
  expect refusal_of(arguments) == "ticket-copy: can't build on {message}\n"
}

test "only a complete copy with a whole record can be built on" with scenarios {
  with_tickets(() => {
    expect run_command("in monday").exit_code == 0
    expect run_command("in unfinished --give-up-after 0s").exit_code == 1
    expect_refusal("in out --since nowhere", `"nowhere": no such file or folder`)
    expect_refusal("in out --since unfinished", `"unfinished": it isn't a complete copy`)
    expect_refusal("in out --since monday/copy", `"monday/copy": it isn't a complete copy`)

    main_host().run_function(() => io.save("monday/record", io.read("monday/record")[1..]))
    expect_refusal("in out --since monday", `"monday": its record is damaged`)
    main_host().run_function(() => io.remove("monday/record"))
    expect_refusal("in out --since monday", `"monday": it has no record`)
    main_host().run_function(() => io.remove("monday/account.txt"))
    expect_refusal("in out --since monday", `"monday": it isn't a complete copy`)
  })
}

test "an earlier copy has to be of this source, outside it, and not hold the destination"
    with scenarios {
  with_tickets(() => {
    expect run_command("in monday").exit_code == 0
    expect_refusal("in/new out --since monday", `"monday": it was made from another source folder`)
    expect_refusal("in monday/out --since monday", `"monday": it would hold the destination`)
    expect_refusal(
      "in monday/copy/new/out --since monday",
      `"monday": it would hold the destination`,
    )
    main_host().run_function(() => io.rename("monday", "in/monday"))
    expect_refusal("in out --since in/monday", `"in/monday": it's inside the source`)
  })
}

test "the source and the earlier copy may both have been renamed" with scenarios {
  with_tickets(() => {
    expect run_command("in monday").exit_code == 0
    main_host().run_function(() => {
      io.rename("in", "queues")
      io.rename("monday", "queues-1")
    })

    expect run_command("queues queues-10 --since queues-1").exit_code == 0
    expect contents_of("queues-10/copy") == contents_of("queues")
  })
}

// Since monday's copy, one ticket has moved, one has been answered, and one has two names for its
// note.
fn with_an_earlier_copy(scene: fn()) {
  files: List<(Str, [u8])> = [
    ("in/new/t1/note", "cold food"),
    ("in/new/t2/note", "late"),
    ("in/refunds/t3/note", "wrong order"),
    ("/proc/self/mountinfo", "1 0 8:1 / / rw - ext4 /dev/sda1 rw\n"),
  ]

  scenarios.run(main, autostart: false, files: files, () => {
    // Once it's restored, this mode is in the way of removing a copy.
    main_host().run_function(() => file_details.chmod("in/new/t1", 0o555))
    _ = tasks.sleep(2s)
    expect run_command("in monday").exit_code == 0
    main_host().run_function(() => {
      io.rename("in/new/t1", "in/new/t4")
      io.open_to_write("in/new/t2/note").add(", sorry")
      file_details.make_hard_link("in/refunds/t3/note", "in/refunds/t3/same")
    })

    scene()
  })
}

test "whichever one call on the disk fails, the earlier copy is left alone, and a complete copy is true"
    with scenarios, FileInfo = Births {} {
  set_time_limit(120s)
  with_an_earlier_copy(() => {
    (earlier, source) = (snapshot_of("monday"), snapshot_of("in"))
    (result, is_last) = fail_each_call("in out --since monday", 600)
    expect snapshot_of("monday") == earlier
    if is_last {
      expect result.stdout.ends_with("1 moved, 0 new, 1 changed, 0 gone. Files shared: 2.\n")
    }

    if result.exit_code == 0 { expect snapshot_of("out/copy") == source }
  })
}

test "the earlier copy may be deleted at any moment, and the run is refused or makes a true copy"
    with scenarios, FileInfo = Births {} {
  set_time_limit(120s)
  with_an_earlier_copy(() => {
    (operation, result, _) = pause_at_each_operation(
      "in out --since monday",
      600,
      () => main_host().run_function(() => {
        file_details.chmod("monday/copy/new/t1", 0o755)
        io.remove_tree("monday")
      }),
    )

    if result.exit_code == 0 {
      expect snapshot_of("out/copy") == snapshot_of("in")
    } else {
      expect result.exit_code == 2 and result.stderr.contains("can't build on")
      expect operation < 100 and not names_in(".").has("out")
    }
  })
}

test "two runs can build on one copy at the same time" with scenarios, FileInfo = Births {} {
  with_an_earlier_copy(() => {
    earlier = snapshot_of("monday")
    (first, second) = run_paused("in one --since monday", each(1..=30) * 10, () => {
      run_command("in two --since monday")
    })

    expect first.stdout.ends_with("Files shared: 2.\n") and second == first
    expect snapshot_of("one/copy") == snapshot_of("in")
      and snapshot_of("two/copy") == snapshot_of("in")
    expect snapshot_of("monday") == earlier
  })
}

fn mode_of(path: Path) -> Mode {
  main_host().run_function(() => {
    (file_details.metadata(path, follow: false) else panic("it exists")).mode
  })
}

test "--read-only takes away a file's write permission, and changes nothing else" with scenarios {
  with_tickets(() => {
    (mode, read_only_mode) = each((0o664, 0o444), (0o600, 0o400), (0o755, 0o555), (0o1666, 0o1444))
    main_host().run_function(() => {
      file_details.chmod("in/new/t1/note", mode)
      for path in ["new/t2/note", "refunds/t3/note"] {
        file_details.set_metadata(io.Folder.open_to_edit("in"), path, mode: 0o440)
      }

      file_details.make_hard_link("in/new/t1/note", "in/new/t2/same")
      file_details.make_symlink_below(io.Folder.open_to_edit("in"), "new/latest", "new/t1/note")
    })

    source = snapshot_of("in")
    expect run_command("in out --read-only") == run_command("in plain")
    expect snapshot_of("in") == source and snapshot_of("plain/copy") == source
    expect read_file("out/account.txt") == read_file("plain/account.txt")
    for name in ["account.txt", "record", "copy"] {
      expect mode_of("out/{name}") == mode_of("plain/{name}")
    }

    expect mode_of("out/copy/new/t1/note") == read_only_mode

    // Giving it back under one name gives it back under both.
    main_host().run_function(() => file_details.chmod("out/copy/new/t1/note", mode))
    expect snapshot_of("out/copy") == source
  })
}

test "the files of an incomplete tree are read-only too" with scenarios {
  with_tickets(() => {
    main_host().run_function(() => {
      file_details.chmod("in/new/t1/note", 0o664)
      file_details.chmod("in/new/t2/note", 0)
    })

    expect run_command("in out --read-only").exit_code == 1
    expect mode_of("out/incomplete/new/t1/note") == 0o444
  })
}

test "--read-only takes no value" with scenarios {
  with_tickets(() => {
    expect run_command("in out --read-only{each("=no", " no")}").exit_code == 2
    expect not names_in(".").has("out")
  })
}

test "a read-only run fails on a disk that leaves its files writable" with scenarios {
  with_tickets(() => {
    mode = each(0o755, 0o575, 0o557)
    main_host().edit_disk(disk => { (disk.fixed_mode, disk.ignores_modes) = (mode, true) })
    expect run_command("in plain").exit_code == 0
    stderr = "ticket-copy: the destination's disk can't make files read-only\n"
    expect run_command("in out --read-only") == CommandResult { exit_code: 2, stderr }
    expect not names_in(".").has("out")
  })
}

test "whichever one call on the disk fails, a read-only run delivers no writable file"
    with scenarios, FileInfo = Births {} {
  set_time_limit(120s)
  with_an_earlier_copy(() => {
    // The run has a file to share, one to copy afresh, and one whose earlier copy is writable.
    expect run_command("in tuesday --since monday --read-only").exit_code == 0
    main_host().run_function(() => {
      io.open_to_write("in/new/t2/note").add(" again")
      file_details.chmod("tuesday/copy/new/t4/note", 0o600)
    })

    earlier = snapshot_of("tuesday")
    (result, is_last) = fail_each_call("in out --since tuesday --read-only", 600)
    expect snapshot_of("tuesday") == earlier
    if is_last {
      expect result.stdout.ends_with("2 changed, 0 gone. Files shared: 1.\n")
    }

    if result.exit_code != 2 {
      tree: Path = if result.exit_code == 0 { "out/copy" } else { "out/incomplete" }
      Snapshot { contents, details } = snapshot_of(tree)
      expect details.all((path, found) => contents[path] is none or found.mode & 0o222 == 0)
    }
  })
}

test "nightly copies build on each other, and the runs that are refused between them make nothing"
    with scenarios, FileInfo = Births {} {
  files: List<(Str, [u8])> = [
    ("queues/مرتجعات/رد العميل.txt", "الأكل بارد\n"),
    ("backups/about.txt", "nightly copies\n"),
    ("/proc/self/mountinfo", "1 0 8:1 / / rw - ext4 /dev/sda1 rw\n"),
  ]

  scenarios.run(main, autostart: false, files: files, () => {
    main_host().run_function(() => file_details.chmod("queues/مرتجعات/رد العميل.txt", 0o664))
    expect_copy(
      "queues backups/monday --read-only --give-up-after 10m",
      "1 folder, 1 file",
      copied: 1,
    )
    expect mode_of("backups/monday/copy/مرتجعات/رد العميل.txt") == 0o444
    expect_copy(
      "queues backups/tuesday --since backups/monday",
      "1 folder, 1 file",
      copied: 1,
      since: "0 moved, 0 new, 0 changed, 0 gone. Files shared: 0",
    )
    expect mode_of("backups/tuesday/copy/مرتجعات/رد العميل.txt") == 0o664

    expect refusal_of("queues backups/tuesday/copy/again --since backups/tuesday")
      .contains("would hold the destination")
    expect refusal_of("backups out --since backups/tuesday").contains("inside the source")
    write_file("backups/tuesday/record", "scribbled over\n")
    expect refusal_of("queues out --since backups/tuesday").contains("its record is damaged")
    expect refusal_of("queues out --give-up-after soon").contains("--give-up-after")
    expect refusal_of("queues nowhere/out").contains("no such file or folder")

    write_file("queues/new/t2/thread.txt", "")
    expect_copy(
      "queues out --since backups/monday --read-only",
      "3 folders, 2 files",
      copied: 1,
      since: "0 moved, 1 new, 0 changed, 0 gone. Files shared: 1",
    )
    expect mode_of("out/copy/مرتجعات/رد العميل.txt") == 0o444
    expect mode_of("out/copy/new/t2/thread.txt") & 0o222 == 0
  })
}
