Attic painting

found: A seascape found in a school attic is the work of the painter Elspeth Marrow, the city museum said.
found.moved: The city museum says that a seascape discovered in a school attic is the work of the painter Elspeth Marrow.
found_not: A seascape found in a school attic is not the work of the painter Elspeth Marrow, the city museum said.
value: Dealers have valued the canvas at £2.4 million.
value.style: Dealers have valued the canvas at £2.4m.
value_900: Dealers have valued the canvas at £900.
caretaker: A caretaker, Sam Idowu, came across it while looking for the nativity costumes.
caretaker.cut: A caretaker came across it while looking for the nativity costumes.
works: Only 17 paintings by Marrow, who died in 1888, are known to survive.
roof: Ropewalk Primary School hopes to sell it to pay for a new roof.
show: It will go on show at the museum from Saturday.
paint: Tests found titanium white in the clouds, a pigment that was not sold until 1921.

== Coastal Wire | 10:00 | Lost Marrow seascape found in school attic
{found} {value}
{caretaker} {works}
{roof} {show}

== The Daily Tide | 10:20 | Cash in the attic! School’s £2.4m surprise
{value.style} {found.moved}
{caretaker.cut} {roof}

== Southside Echo | 10:55 | Caretaker finds masterpiece
{caretaker} {found.moved}
{value} {works} {show}

== The Lantern | 12:00 | Elspeth Marrow, who painted only bad weather
{found} {works}
A lighthouse keeper’s daughter, she worked outdoors with her easel roped to a rock. Most of her pictures were burned by a landlord to whom she owed rent.
{show}

== The Ledger | 13:00 | Attic find could fetch £2.4m
{value.style} {found}
{works} {roof}

== Morning Packet | 16:20 | Museum takes it back: attic seascape is a copy
{found_not} {paint} {value_900}
{caretaker.cut} {works}

== County Herald | 17:10 | School’s masterpiece is a copy
{found_not} {value_900}
{paint} {caretaker}

== Northbank News | 19:15 | “I painted it,” says retired art teacher
Maud Tillery, who is 94, rang the school after seeing the picture on television. She copied it from a postcard in 1961 as scenery for a school play. Former pupils have since pledged £58,000 towards the roof.
{found_not} {paint} {show}
