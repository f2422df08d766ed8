Kestrel Bridge

closed: The Kestrel Bridge, Port Averil’s busiest crossing, was closed to all traffic early on Tuesday after cracks were found beneath its deck.
closed.cut: The Kestrel Bridge was closed to all traffic early on Tuesday after cracks were found beneath its deck.
closed.style: The Kestrel Bridge, Port Averil’s busiest crossing, was shut to all traffic early on Tuesday after cracks were discovered beneath its deck.
cracks: Engineers found 14 cracks in the steel beams at the northern end, the city’s roads authority said.
cracks.moved: The city’s roads authority says that engineers found fourteen cracks in the steel beams at the northern end.
cracks_23: Engineers found 23 cracks in the steel beams at the northern end, the city’s roads authority said.
cracks_23.moved: The city’s roads authority says that engineers found twenty-three cracks in the steel beams at the northern end.
cracks_31: Engineers found 31 cracks in the steel beams at the northern end, the city’s roads authority said.
traffic: About 38,000 vehicles use the bridge every weekday to cross the Marle estuary.
traffic.style: Roughly 38,000 vehicles use the bridge every weekday to cross the Marle estuary.
quote: “We have closed it out of caution, and we will open it when we are sure,” said Imogen Achebe, the chief engineer.
quote.cut: “We have closed it out of caution, and we will open it when we are sure,” said Imogen Achebe.
reopen: The bridge is expected to reopen before Monday, a council spokesman said.
reopen.moved: A council spokesman says the bridge is expected to reopen before Monday.
reopen_not: The bridge is not expected to reopen before Monday, a council spokesman said.
reopen_not.style: A council spokesman says the bridge isn’t expected to reopen before Monday.
detour: Drivers are being diverted through the Saltmarsh Tunnel, which adds about 40 minutes to the journey.
detour.style: Drivers are being diverted through the Saltmarsh Tunnel, which adds around forty minutes to the journey.
detour_90: Drivers are being diverted through the Saltmarsh Tunnel, which adds about 90 minutes to the journey.
ferries: Ferries between the Old Town and Northbank will be free while the bridge is closed.
ferries.style: Meanwhile, ferries between the Old Town and Northbank will be free while the bridge is shut.
ferries_not: Ferries between the Old Town and Northbank will not be free while the bridge is closed.
cost: Repairs are likely to cost £4 million, according to an early estimate.
cost.moved: According to an early estimate, repairs are likely to cost £4m.
cost_11: Repairs are likely to cost £11 million, according to an early estimate.
history: The bridge opened in 1964 and was last given a full inspection three years ago.
hurt: Nobody was hurt, and police cleared the last vehicles from the deck by 4.30am.
mayor: The mayor, Tobias Wren, has called an emergency meeting of the council for this evening.
mayor.cut: The mayor has called an emergency meeting of the council for this evening.
memo: An internal memo warned of “advancing fatigue” in the same beams 19 months ago.
inquiry: Councillors voted by 27 to 4 to hold an independent inquiry into the bridge’s upkeep.

== Coastal Wire | 05:40 | Kestrel Bridge closed after 14 cracks are found
{closed} {cracks} {hurt}
{traffic} {detour} {ferries}
{quote} {reopen}
{cost} {history} {mayor}
The rail bridge upstream is a separate structure, and trains are running as usual.

== Newsflash 24 | 05:52 | Breaking: city’s main bridge shut
{closed.style} {cracks}
{hurt} {reopen}

== Radio Marle | 06:05 | Bridge closure: what we know so far
{closed.cut} {cracks.moved} {hurt}
{detour} {ferries.style}
{quote.cut} {reopen.moved}

== Averil Gazette | 06:20 | Cracks force Kestrel Bridge to close
{closed} {cracks} {traffic.style}
{quote} {hurt}
{detour.style} {ferries} {reopen}
{history} {cost.moved}

== The Daily Tide | 06:31 | Bridge of sighs! Chaos as crossing cracks up
{closed.style} {traffic.style}
{cracks.moved} {cost.moved}
{detour.style} {mayor.cut}

== Morning Packet | 06:45 | A painter’s dropped torch led to the bridge’s closure
{closed.cut} {cracks}
The damage was spotted by Dara Quill, a night-shift painter, who had climbed below the deck to fetch a dropped torch. “I could slide my bank card into it,” she said. Her foreman rang the duty engineer at home, and the barriers were down within the hour.
{hurt} {quote.cut} {reopen}

== Metro Averil | 07:02 | Commuters face long detour as bridge shuts
{closed.style} {detour} {traffic}
{ferries} {reopen.moved}
{cracks} {history}

== Channel Six | 07:15 | Major crossing closed over safety fears
{closed} {quote}
{cracks.moved} {hurt} {mayor}
{cost} {reopen}

== Commuter Daily | 07:40 | How to cross the river today
{closed.cut} {detour_90}
Buses on routes 7 and 12 will turn back at Customs Quay, where passengers can walk to the ferry. Cyclists can use the towpath over Tanner’s Weir, which is being lit overnight. The park-and-ride at Gull Lane was full by 7.15am.
{ferries} {reopen}

== Southside Echo | 08:03 | Southside cut off as bridge is closed
{closed.style} {cracks} {traffic}
{detour.style} {ferries.style}
{mayor.cut} {cost.moved}

== The Courier | 08:20 | Repair bill for Kestrel Bridge put at £4m
{cost} {closed.cut} {cracks.moved}
{history} {traffic.style}
{quote} {reopen.moved} {mayor}

== Harbour FM | 08:44 | Free ferries while the bridge is shut
{ferries} {closed.cut}
{detour} {cracks} {hurt}
{reopen}

== Northbank News | 09:10 | Hospital moves ambulances across the river
{closed.cut} {detour_90}
St Brannock’s Hospital has stationed four ambulances on the north bank so that crews can avoid the tunnel. Routine operations are going ahead, although about 60 staff arrived late for the morning shift. A midwife, Oona Pell, got to work in her neighbour’s crab boat.
{ferries} {reopen.moved}

== County Herald | 09:32 | Port Averil bridge shut to all traffic
{closed} {cracks} {hurt}
{traffic} {detour} {ferries}
{quote} {reopen} {cost}

== The Bulletin | 09:55 | Mayor calls emergency meeting on bridge
{mayor} {closed.style}
{cracks.moved} {quote.cut}
{history} {cost.moved} {reopen}

== Estuary Live | 10:25 | Crack count rises to 23 as inspection goes on
{closed.cut} {cracks_23}
Rope teams have so far examined only the beams nearest the shore.
{quote} {traffic} {detour_90} {reopen}

== Averil Student | 10:50 | Lectures move online as bridge closes
{closed.style} {cracks}
The university has moved its afternoon lectures online for the rest of the week.
{ferries} {detour.style} {reopen.moved}

== The Beacon | 11:15 | More cracks found in Kestrel Bridge
{cracks_23.moved} {closed.cut} {hurt}
{traffic.style} {detour_90}
{history} {cost} {mayor.cut}

== Civil Works Weekly | 11:48 | Why the Kestrel’s welds are failing
{closed.cut} {cracks_23}
The cracks start at the welds that join the cross-beams to the main girders, a detail that fell out of use in the 1970s. Each passing lorry flexes the joint by less than a millimetre, but it has done so some 90 million times. The usual cure is to drill a hole at the tip of each crack and bolt a steel plate across it. That work can only be done with the deck empty.
{history} {cost}

== The Lookout | 12:10 | The bridge that stopped a city
{closed} {traffic} {history}
{cracks} {quote} {hurt}
{ferries.style} {mayor}

== The Ledger | 12:45 | Bridge bill nearly triples to £11m
{cost_11} The council holds only £6 million in reserve, and has asked the Treasury for an emergency loan. Its insurance covers collisions and storms, but not wear.
{closed.cut} {cracks_23} {traffic} {history}

== Freight Journal | 13:20 | Hauliers stranded by tunnel’s height limit
{closed.cut} {detour_90}
Lorries taller than 4.2 metres cannot use the tunnel and face a 55-mile drive round the head of the estuary. The fish market says a morning’s catch missed its train to the capital.
{traffic.style} {reopen}

== The Sentinel | 14:05 | Council was warned about bridge 19 months ago
{memo} The document, seen by The Sentinel, asked for a weight limit and monthly checks. Neither was introduced, and the inspection budget was cut by 30% the following spring. Its author, a senior surveyor, has since left the council. The mayor’s office said he had never been shown it.
{closed.cut} {cracks_23.moved} {history} {cost_11}

== Saltmarsh Times | 14:40 | Tunnel queues stretch back to the marshes
{detour_90} {closed.style}
{traffic} {cracks_23} {ferries}
{reopen.moved} {mayor.cut}

== The Dispatch | 15:30 | Bridge will stay shut into next week
{reopen_not} The steel plates needed for the repair have to be rolled to order, and the mill has quoted three weeks.
{closed.cut} {cracks_23} {quote}
{detour_90} {ferries} {cost_11}

== The Plain Speaker | 16:10 | They knew: memo warned of bridge fatigue
{memo} {closed.style}
{cracks_23.moved} {cost_11} {reopen_not.style}
{history} {mayor}

== The Old Town Crier | 17:00 | Council backs down on free ferries
{ferries_not} The operator, Marle Crossings, said nobody had asked it before the promise was made. A single fare will stay at £2.80.
{closed.cut} {detour_90} {reopen_not}

== The Lantern | 17:45 | A day without the Kestrel
{closed} {traffic.style}
By late afternoon, people on both banks had come down to look at the empty deck. Several said they had never heard the river before.
{history} {cracks_23} {reopen_not.style}

== Evening Signal | 19:50 | Inquiry ordered as crack count reaches 31
{inquiry} {cracks_31} The southern end was found to be sound, and could open to walkers as a viewing point.
{closed.cut} {memo} {cost_11}
{reopen_not} {ferries_not} {detour_90}

== The Nightcap | 22:00 | The bridge: your bedtime briefing
{closed.style} {cracks_31}
{memo} {inquiry}
{reopen_not.style} {cost_11} {ferries_not}
