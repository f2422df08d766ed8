Estuary whale

seen: A young humpback whale has swum into the Marle estuary, the first recorded there since 1931.
size: The animal, nicknamed Biscuit by dock workers, is about nine metres long.
size.cut: The animal is around nine metres long.
size_11: The animal, nicknamed Biscuit by dock workers, is about eleven metres long.
dawn: It was spotted at dawn by the crew of a pilot boat, who mistook it for an upturned hull.
distress: The whale is showing signs of distress, marine rescuers said.
distress.moved: Marine rescuers say the whale is showing signs of distress.
distress_not: The whale is not showing signs of distress, marine rescuers said.
boats: Boats have been told to keep 200 metres away and to slow to walking pace.
boats.style: Boats have been advised to keep 200 metres away and to slow to walking pace.
tide: Rescuers hope it will follow the evening tide back out to sea.
crowd: About 500 people gathered on the sea wall to watch.
crowd_3000: About 3,000 people gathered on the sea wall to watch.
left: The whale passed the harbour light at 8.12pm, heading for open water.

== Coastal Wire | 08:15 | Humpback whale swims into the Marle
{seen} {size} {dawn}
{distress} {boats}
{crowd} {tide}

== The Daily Tide | 08:40 | Whale, hello there! Biscuit drops in
{seen} {size}
{dawn} {crowd} {distress.moved}

== Harbour FM | 09:00 | Skippers warned to steer clear of whale
{boats.style} {seen}
{size.cut} {tide}

== Channel Six | 09:45 | Fears for whale in the estuary
{distress.moved} {seen} {dawn}
{boats} {crowd} {tide}

== Saltmarsh Times | 11:00 | The whale came for the sprats
{seen} {size.cut}
Fishermen say the estuary is thick with sprats, which have come back since the old dye works closed. “You could walk across on them,” said Col Harker, who has fished the Marle for 44 years.
{boats.style} {tide}

== The Lookout | 11:35 | Crowds flock to see Biscuit
{crowd} {seen} {size}
{dawn} {distress} {boats}

== Estuary Live | 13:10 | Whale is healthy and feeding, say rescuers
{distress_not} What looked like thrashing was the animal herding fish against the sandbank. {size_11} The new measurement was taken from a drone.
{seen} {boats} {tide}

== Averil Student | 14:20 | Student matches Biscuit’s tail to Arctic photo
A biology student, Wen Adeyemi, has matched the markings on the whale’s tail to a photograph taken in the Arctic last June. The catalogue lists it as a female, about four years old.
{seen} {size_11} {distress_not}

== The Lantern | 16:30 | Did the silent bridge let the whale in?
{seen} {crowd_3000}
Traffic on the Kestrel Bridge normally sends a low drone through the water, and this was its quietest morning in decades. Researchers have lowered microphones to find out whether that made the difference. So far they have mostly recorded the ferry.
{distress_not} {tide}

== The Bulletin | 17:20 | Sea wall packed for whale watch
{crowd_3000} {seen}
{size_11} {distress_not} {boats.style}

== Radio Marle | 20:30 | Biscuit heads out to sea
{left} She breached twice off the point, to cheers from the shore.
{seen} {size_11} {crowd_3000}

== The Nightcap | 22:10 | Goodnight, Biscuit
{left} {seen}
{dawn} {distress_not}
