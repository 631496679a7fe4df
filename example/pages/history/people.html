[staff id="okafor"]
[staff id="lindqvist"]
<h2>Emeriti</h2>
[staff id="marsh"]On leave until May.[/staff]
[map building="Old Library"]
