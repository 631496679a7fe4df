// Reads a folder of pages, and migrates them one at a time.
import io
import ./inventory { Inventory }
import ./markup
import ./migration
import ./rule { Rules }
import ./survey { Survey }

pub data Page { name: Text, path: Path }

// The top folder's name is empty.
pub data Folder { name: Text, path: Path }

pub data Site {
  pages: List<Page>,
  folders: List<Folder>,  // Those with a page below them. Each comes before the ones inside it.
  survey: Survey,
  skipped: List<Text>,  // A message for each file that may hold pages' text, and can't be migrated.
  other_file_count: Size,
}

// Finds and surveys the pages below `folder`. A link is never followed.
pub fn scan(folder: Path, extensions: [Text]) -> Site {
  var site = Site {
    pages: [],
    folders: [Folder { name: "", path: folder }],
    survey: Survey(),
    skipped: [],
    other_file_count: 0,
  }

  for entry in io.walk(folder, enter: below => below != ".git") {
    if entry.stat.kind is :folder {
      site.folders.push(Folder { name: entry.name, path: entry.path })
    } else if entry.stat.kind is not :file {
      site.skipped.push("{entry.name}: skipped: it's a link or a special file")
    } else if has_extension(entry.name, extensions) {
      site.add(Page { name: entry.name, path: entry.path })
    } else {
      site.other_file_count += 1
    }
  }

  with_pages = Set.of(site.pages.flat_map(page => folders_above(page.name)))
  site.folders.retain(found => with_pages.has(found.name))
  site
}

fn folders_above(name: Str) -> List<Text> {
  var names: List<Text> = [""]
  for slash in name.bytes.find_all_bytes("/") { names.push(name[..slash]) }
  names
}

fn has_extension(name: Str, extensions: [Text]) -> Bool {
  extensions.any(extension => name.ends_with_no_case_ascii(".{extension.trim_prefix(".")}"))
}

fn Site.add(edit self, take page: Page) {
  bytes = io.read(page.path)
  if bytes is [0xff, 0xfe, ..] | [0xfe, 0xff, ..] {
    @skipped.push("{page.name}: skipped: it's in UTF-16")
    return
  }

  @survey.add_page(bytes, markup.format_of(page.name))
  @pages.push(page)
}

// Passes each revised page to `deliver`. Pages are read again, so that a site needn't fit in
// memory.
pub fn Site.migrate<E>(
  self,
  rules: Rules,
  lists_changes: Bool,
  deliver: fn(Page, [u8]) fails E,
) -> Inventory {
  // Each page is migrated, and the inventory has all that remains on it.
  claim if succeeds { covers(result, @pages, migration.migrate.calls) }

  var inventory = Inventory(lists_changes)
  for at, page in @pages {
    invariant covers(inventory, @pages[..at], migration.migrate.calls)

    original = io.read(page.path)
    done = migration.migrate(original, markup.format_of(page.name), rules, @survey)
    inventory.add_page(page.name, original, done)
    deliver(page, done.revised)
  }

  inventory
}

spec fn covers(inventory: Inventory, pages: [Page], calls: [CallOf<migration.migrate>]) -> Bool {
  calls.size == pages.size and every i, call in calls {
    call.result is some(done) and inventory.covers(pages[i].name, done)
  }
}
