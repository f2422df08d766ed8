Rovers takeover

deal: Averil Rovers have been bought by their own supporters for £3.2 million, ending a year of uncertainty.
deal.cut: Averil Rovers have been purchased by their own supporters for £3.2m.
fans: Some 8,400 fans each paid at least £50 for a share, the supporters’ trust said.
fans.moved: The supporters’ trust says some 8,400 fans each paid at least £50 for a share.
ground: The sale does include the club’s ground at Anchor Park.
ground_not: The sale does not include the club’s ground at Anchor Park.
debt: The club has debts of £700,000 and was days from being wound up.
debt_more: The club has debts of £1.1 million and was days from being wound up.
chair: “It was always ours, and now we have the receipt,” said Nell Garrity, who chairs the trust.
chair.cut: “It was always ours, and now we have the receipt,” said Nell Garrity.
table: Rovers are 19th in the league and have not won since October.

== Coastal Wire | 11:05 | Fans buy Averil Rovers for £3.2m
{deal} {fans}
{ground} {debt}
{chair} {table}

== Harbour FM | 11:30 | Rovers saved by their supporters
{deal.cut} {chair.cut}
{fans.moved} {table}

== The Beacon | 12:15 | Supporters take over at Anchor Park
{deal} {ground} {fans.moved}
{debt} {chair}

== Southside Echo | 13:35 | Rovers’ youngest owner is six days old
{deal.cut} {fans}
The youngest shareholder, Ivy Marsh, is six days old and was signed up by her grandfather from the maternity ward. Every owner gets a single vote, however much they paid.
{table}

== The Ledger | 15:45 | Rovers’ small print leaves out the stadium
{ground_not} The former owner moved it into a separate company last month, and will charge £150,000 a year in rent. {debt_more}
{deal.cut} {fans}

== The Courier | 17:30 | Fans own the club but not the ground
{deal} {ground_not}
{debt_more} {chair.cut} {table}

== Metro Averil | 18:10 | Rovers deal: the key points
{deal.cut} {fans.moved}
{ground_not} {debt_more}
