// Keeps README.md's example true.
import server/scenarios { read_file, run_command }
import ./setup { with_site }

const readme: Str = embed "../../README.md"
const rules: Str = embed "../../example/rules.txt"
const admissions: Str = embed "../../example/pages/admissions.html"
const people: Str = embed "../../example/pages/history/people.html"

test "the README shows its example's page, rules, output and revised page" with scenarios {
  with_site(rules, [("admissions.html", admissions), ("history/people.html", people)], () => {
    done = run_command("site --rules rules --changes --out new")
    expect done.exit_code == 1

    revised = read_file("new/pages/admissions.html") else panic("the run wrote each page")
    for block in [admissions, rules, done.stdout[..], revised[..]] {
      expect readme.contains("```\n{block}```")
    }
  })
}
