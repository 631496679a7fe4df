// Writes the output folder. This is the only module that changes files.
import file_details
import file_trees
import io
import system
import ./inventory { Inventory }
import ./rule { Rules }
import ./site { Site }

// The library's default limits are meant for strangers' archives, and a site has none of its own.
fn tree_options() -> system.TreeOptions {
  system.TreeOptions {
    max_total_bytes: Size.largest(),
    max_entries: Size.largest(),
    max_name_bytes: Size.largest(),
    max_depth: Size.largest(),
    allow_control_chars: true,
    allow_empty_target: true,
    mode: 0o666,
  }
}

// The folder appears complete or not at all, and never replaces one that has anything in it.
pub fn save(folder: Path, site: Site, rules: Rules) -> Inventory {
  var inventory = Inventory()
  file_trees.save_tree_with(folder, tree_options(), tree => {
    inventory = site.migrate(rules, (page, revised) => {
      // Passing the mode keeps a private page private.
      original =
        file_details.metadata(page.path, follow: false) else fail io.error(page.path, :missing)
      tree.add_file("pages/{page.name}", mode: original.mode, add => add(revised))
    })

    tree.add_file("inventory.csv", add => add(inventory.remaining_csv()))
    tree.add_file("prose.csv", add => add(inventory.prose_csv()))
  })

  inventory
}
