import ./markup { Format }
import ./migration { Migration }
import ./rules_file
import ./survey { Survey }

// Migrates a site that has only this page.
pub fn migration_of(rules: Str, page: [u8], format: Format = :html) -> Migration {
  var survey = Survey()
  survey.add_page(page, format)
  migration.migrate(page, format, rules_file.parse(rules), survey)
}

pub fn migrated(rules: Str, page: Str) -> Text { migration_of(rules, page).revised.utf8_lossy() }
