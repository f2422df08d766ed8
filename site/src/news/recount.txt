Election recount

lead: Hattie Okonjo leads the Old Town by-election by 41 votes, and a recount has been ordered.
lead_6: Hattie Okonjo leads the Old Town by-election by six votes, and a recount has been ordered.
stakes: A win for Ms Okonjo, an independent, would cost the mayor his majority on the council.
stakes.cut: A win for Ms Okonjo would cost the mayor his majority on the council.
turnout: Turnout was 47%, the returning officer said.
turnout.moved: The returning officer says turnout was 47 per cent.
count: Counting began again at 9am in the Assembly Rooms.
count.style: Counting started again at 9am in the Assembly Rooms.
rival: Her rival, Gerald Fenn, will go to court if he loses.
rival_not: Her rival, Gerald Fenn, will not go to court if he loses.
issue: The campaign was fought largely over plans to turn the covered market into flats.
box: A box of 212 postal ballots was found under a trestle table.
result: Ms Okonjo was declared the winner by three votes shortly after 6pm.

== Coastal Wire | 09:20 | Recount ordered in Old Town by-election
{lead} {stakes}
{turnout} {count}
{rival} {issue}

== The Courier | 09:50 | Mayor’s majority hangs on 41 votes
{stakes.cut} {lead}
{count.style} {turnout.moved} {rival}

== Averil Gazette | 10:30 | Old Town counts its votes again
{lead} {count.style} {turnout}
{issue} {stakes}

== The Old Town Crier | 11:20 | The cheesemonger who could topple the mayor
{lead} {stakes.cut}
Ms Okonjo has kept a cheese stall in the market for 22 years and had never stood for office. She spent £340 on her campaign, most of it on paper bags printed with her name.
{issue}

== The Dispatch | 14:15 | Lost ballot box cuts lead to six
{box} {lead_6} Its seal was intact, and both sides agreed that it should be counted.
{stakes} {rival}

== The Plain Speaker | 15:00 | Farce as ballots turn up under table
{box} {lead_6}
{turnout.moved} {stakes.cut} {issue}

== Evening Signal | 18:25 | Okonjo wins by three votes
{result} {rival_not} “I have lost fairly, and repeatedly,” he said.
{box} {issue}

== Newsflash 24 | 18:40 | Independent takes Old Town
{result} {rival_not}
{turnout}
