import system { FakeDisk }
import unix { FakeProcess }

// What a folder's group, or everyone else, may do with it.
table Access | bits: Int {
  nothing    | 0
  enter      | 1
  list       | 4
  both       | 5
  everything | 7
}

const folders: List<Text> = ["", "/a", "/a/b", "/a b"]
const pages: List<Text> = ["/p.html", "/a/b/p.html", "/a/b/q.html", "/a b/p.html"]

fn path_of(name: Str) -> Path { system.any_path(name) }

fn mode_at(name: Str) -> Int {
  file_details.metadata(path_of(name), follow: false)?.mode else panic("it was written")
}

// `shift` is 3 for the group, and 0 for everyone else.
fn may_read(top: Str, page: Str, shift: Int) -> Bool {
  above = folders.filter(folder => page.starts_with("{folder}/"))
  above.all(folder => ((mode_at(top + folder) >> shift) & 1) != 0)
    and ((mode_at(top + page) >> shift) & 4) != 0
}

test "nobody can read in the output what they couldn't in the pages" (modes: [(Access, Access); 8])
    with Fs, Disk, FileInfo, FileControl = FakeDisk.new(), Process = FakeProcess.new() {
  for page in pages { Fs.write_file("site{page}", "[map id=1] [sic]") }
  for index, name in folders + pages {
    (group, others) = modes[index]
    file_details.chmod(path_of("site{name}"), 0o700 + group.bits * 8 + others.bits)
  }

  _ = save("new", site.scan("site", ["html"]), Map(), lists_changes: false)

  for page in pages {
    for shift in [3, 0] {
      if may_read("new/pages", page, shift) { expect may_read("site", page, shift) }
    }
  }

  for name in folders + pages {
    original = mode_at("site{name}")
    copied = mode_at("new/pages{name}")
    expect (copied & ~original) == 0
    if (original & 0o55) == 0o55 { expect (copied & 0o44) == 0o44 }
  }

  expect mode_at("new/inventory.csv") == 0o600 and mode_at("new/prose.csv") == 0o600
}
