import ./migration { Migration }
import ./rules_file
import ./survey { Survey }

// Migrates a site that has only this page, in HTML.
pub fn migration_of(rules: Str, page: [u8]) -> Migration {
  var survey = Survey()
  survey.add_page(page, :html)
  migration.migrate(page, :html, rules_file.parse(rules), survey)
}

pub fn migrated(rules: Str, page: Str) -> Text { migration_of(rules, page).revised.utf8_lossy() }
