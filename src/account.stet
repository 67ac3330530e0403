// Words the account that goes with the copy.
import system
import ./changes { Changes, Listed }
import ./destination { complete_name, incomplete_name }
import ./entries { Identity }
import ./history { History }
import ./inventory { Inventory }
import ./plan { Plan }

pub data Account { summary: Text, full_text: Text }

// There are changes just if the copy was built on an earlier one.
pub fn describe(
  plan: Plan,
  inventory: Inventory,
  history: History,
  changes: Changes? = none,
) -> Account {
  items = plan.items.values()
  chased = history.chased(plan)
  folders = items.count(item => item.entry is :folder(_)).with_noun("folder", "folders")
  files = items.count(item => item.entry is :file(_)).with_noun("file", "files")
  links = items.count(item => item.entry is :link(_, _)).with_noun("link", "links")
  var summary = """
    {verdict(plan)}
    It has {folders}, {files} and {links}.
    Entries chased: {chased.size}. File contents copied: {inventory.copied}. Rescans: {history.rescans}.
    """

  gaps = plan.gaps.map(gap => "{quoted(gap.path)}: {gap.reason}")
  latecomers = items.filter_map(item => {
    id = try item.entry.identity()
    is_listed = history.trails[id].is_latecomer and not chased.has(id)
    if is_listed { "{kind_of(history, id)} {quoted(item.path)}" } else { none }
  })

  gone = history.gone(plan).map(id => "{kind_of(history, id)} {quoted(history.first_path(id))}")
  outdated = items.filter(item => item.entry is :file(id) and inventory.to_reread.has(id))
  special = items.filter(item => item.entry is :special)
  var sections: List<Text> = [
    section("Why it's incomplete", gaps),
    section("Chased", chased.map((id, paths) => chase_line(history, id, paths))),
    section("Moved or created behind the scan, with no notification", latecomers),
    section("Seen, but not in the copy", gone),
    section(
      "Still being edited, so copied as it was earlier",
      outdated.map(item => quoted(item.path)),
    ),
    section(
      "New and still being written, so not in the copy",
      plan.uploads.map((_, item) => quoted(item.path)),
    ),
    section("Left out as a pipe, a socket or a device", special.map(item => quoted(item.path))),
  ]

  if changes is some(since) {
    summary.add("\n{since_line(since, plan, inventory)}")
    if plan.is_complete() { sections.append(sections_of(since)) }
  }

  Account { summary, full_text: "{summary}\n" + sections.join("") }
}

fn since_line(changes: Changes, plan: Plan, inventory: Inventory) -> Text {
  Changes { moved, new, changed, gone } = changes
  counts = if plan.is_complete() {
    "{moved.size} moved, {new.size} new, {changed.size} changed, {gone.size} gone"
  } else {
    "not compared"
  }

  shared_files = plan.files().count((id, _) => inventory.captures[id].origin is :shared(_, _))
  "Since the earlier copy: {counts}. Files shared: {shared_files}."
}

fn sections_of(changes: Changes) -> List<Text> {
  moves = changes.moved.map(((was, path)) => "{entry_line(was)} -> {quoted(path)}")
  [
    section("Moved since the earlier copy", moves),
    section("New since the earlier copy", changes.new.map(entry_line)),
    section("Changed since the earlier copy", changes.changed.map(entry_line)),
    section("Gone since the earlier copy", changes.gone.map(entry_line)),
  ]
}

fn entry_line(entry: Listed) -> Text {
  "{if entry.is_folder { "folder" } else { "file" }} {quoted(entry.path)}"
}

fn verdict(plan: Plan) -> Text {
  if plan.is_complete() { return "COMPLETE: the copy is in \"{complete_name}\"." }
  "INCOMPLETE: what could be copied is in \"{incomplete_name}\"."
}

fn section(title: Str, lines: [Text]) -> Text {
  if lines.is_empty() { return "" }
  "\n{title}:\n" + lines.sorted().map(line => "  {line}\n").join("")
}

fn chase_line(history: History, id: Identity, paths: [Text]) -> Text {
  moves = history.trails[id].moves
  origin = if history.trails[id].came_unseen { "?" } else { quoted(history.first_path(id)) }
  ends = paths.sorted().map(path => quoted(path)).join(" and ")
  how = if moves == 0 { "found by its identity" } else { "{moves.with_noun("move", "moves")} seen" }
  "{kind_of(history, id)} {origin} -> {ends}, {how}"
}

fn kind_of(history: History, id: Identity) -> Str {
  if history.folders.has(id) { "folder" } else { "file" }
}

// A name may hold any bytes, and mustn't be able to forge a line of the account.
fn quoted(path: Str) -> Text {
  if path.is_empty() { return "\".\"" }
  bytes = system.raw_name_bytes(path)
  var text = "\"", at = 0
  while at < bytes.size {
    if bytes.decode_char(at) is some((char, size)) and not char.is_unsafe_to_print() {
      if char is '"' | '\\' { text.push('\\') }
      text.push_char(char)
      at += size
    } else {
      text.add("\\x{Int(bytes[at]).hex(2)}")
      at += 1
    }
  }

  text + "\""
}
