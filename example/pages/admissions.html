[center]<h1>Admissions</h1>[/center]
[notice type="warning"]Apply by 1 March [noon, local time].[/notice]
[notice type="info" color="red"]Fees have changed.[1][/notice]
[tab title="Home"]...[/tab]
[tab title="Overseas"]...[/tab]
<p>Press [tab] to move between fields.</p>
