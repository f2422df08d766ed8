Water notice

notice: Residents of 12,000 homes in Northbank have been told to boil their tap water after bacteria were found at a reservoir.
notice.style: Residents of 12,000 households in Northbank have been advised to boil their tap water after bacteria were discovered at a reservoir.
notice_19: Residents of 19,000 homes in Northbank have been told to boil their tap water after bacteria were found at a reservoir.
sample: A routine sample from Heron Hill reservoir failed its test on Monday night, Marle Water said.
sample.moved: Marle Water says that a routine sample from Heron Hill reservoir failed its test on Monday night.
boil: Water for drinking, cooking and brushing teeth should be boiled for one minute and left to cool.
babies: Boiled water is suitable for making up baby formula, the health board said.
babies_not: Boiled water is not suitable for making up baby formula, the health board said.
bottles: Bottled water is being handed out at three stations, including the Corn Exchange car park.
bottles_7: Bottled water is being handed out at seven stations, including the Corn Exchange car park.
sorry: “We are sorry, and we are working through the night,” said Priya Stroud, the company’s operations director.
sorry.cut: “We are sorry, and we are working through the night,” said Priya Stroud.
lift: The notice will be lifted once two samples in a row come back clear.
ill: No cases of illness have been linked to the supply.

== Coastal Wire | 07:10 | 12,000 homes told to boil tap water
{notice} {sample}
{boil} {babies} {ill}
{bottles} {sorry} {lift}

== Northbank News | 07:35 | Boil your water, Northbank is told
{notice.style} {boil} {babies}
{sample.moved} {bottles} {lift}

== Radio Marle | 08:00 | Bacteria found at Heron Hill reservoir
{sample} {notice}
{ill} {sorry.cut}

== Metro Averil | 09:05 | Shops run out of bottled water
{notice.style} {boil}
Supermarkets in the area had sold out of bottled water by 8am, and their deliveries are stuck in the tunnel queue. One café is serving only orange juice and toast.
{bottles} {lift}

== County Herald | 10:15 | Water warning issued in Port Averil
{notice} {sample.moved} {boil}
{ill} {sorry} {lift}

== Estuary Live | 12:30 | Boil notice widened to 19,000 homes
{notice_19} Gull Lane and Ropewalk were added after the company found that a valve between two networks had been left open.
{boil} {bottles_7} {ill} {lift}

== The Beacon | 13:40 | More streets told to boil water
{notice_19} {sample}
{boil} {babies}
{bottles_7} {sorry.cut}

== Channel Six | 15:05 | Health board changes its advice for babies
{babies_not} Flushing the mains has stirred up iron sediment, which boiling does not remove. Parents can collect ready-made formula free from any pharmacy.
{notice_19} {ill} {lift}

== The Sentinel | 16:45 | Gulls got into reservoir through broken hatch
A hatch on the reservoir’s roof had been propped open with a brick since the autumn, photographs show. Gulls were nesting inside. The regulator can fine the company up to 10% of its turnover.
{notice_19} {sample.moved} {sorry}

== The Nightcap | 22:05 | Keep the kettle on, Northbank
{notice_19} {boil}
{babies_not} {bottles_7} {lift}
