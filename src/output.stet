// Writes the output folder. This is the only module that changes files.
import file_details
import file_trees
import io
import system
import ./inventory { Inventory }
import ./rule { Rules }
import ./site { Site }

// The library's default limits are meant for strangers' archives, and a site has none of its own.
fn tree_options() -> system.TreeOptions {
  system.TreeOptions {
    max_total_bytes: Size.largest(),
    max_entries: Size.largest(),
    max_name_bytes: Size.largest(),
    max_depth: Size.largest(),
    allow_control_chars: true,
    allow_empty_target: true,
    mode: 0o666,
  }
}

// The folder appears complete or not at all, and never replaces one that has anything in it.
pub fn save(folder: Path, site: Site, rules: Rules, lists_changes: Bool) -> Inventory {
  var inventory = Inventory()
  file_trees.save_tree_with(folder, tree_options(), tree => {
    // Passing the modes keeps a private folder or page private. PAGES itself may be a link.
    for original in site.folders {
      name = if original.name.is_empty() { "pages" } else { "pages/{original.name}" }
      tree.add_folder(name, mode: folder_mode(mode_of(original.path, follow: true)))
    }

    inventory = site.migrate(rules, lists_changes, (page, revised) => {
      tree.add_file(
        "pages/{page.name}",
        mode: mode_of(page.path, follow: false),
        add => add(revised),
      )
    })

    // These quote the pages, and some of those may be private.
    tree.add_file("inventory.csv", mode: 0o600, add => add(inventory.remaining_csv()))
    tree.add_file("prose.csv", mode: 0o600, add => add(inventory.prose_csv()))
  })

  inventory
}

// The library lets whoever may list a folder enter it too, which would open up one with mode 744.
fn folder_mode(original: Int) -> Int {
  var mode = original
  if (original & 0o010) == 0 { mode &= ~0o070 }
  if (original & 0o001) == 0 { mode &= ~0o007 }
  mode
}

fn mode_of(path: Path, follow: Bool) -> Int {
  file_details.metadata(path, follow)?.mode else fail io.error(path, :missing)
}
