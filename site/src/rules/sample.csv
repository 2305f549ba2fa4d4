Respondent,Area,What would get you on the bus more often?,Is there anything else you'd like to tell us?
R01,Town,If it turned up when the timetable says. I've been late for work three times this month.,
R02,Suburbs,Lower fares. For the four of us it's cheaper to drive in and pay for parking.,
R03,Village,"The last bus home is at 7:10, so I can get to my shift but not back from it.",
R04,Village,"It's always late, and there's no shelter at my stop. I stand in the rain and arrive soaked.",Two were cancelled on the day of my exam.
R05,Town,"Let me tap a card. I never have the right change, and the driver sighs at me like I'm a child.",
R06,Town,"Nothing, really. The drivers on the 12 know my name and wait until I've sat down.",
R07,Village,"Any service at all on a Sunday. A bench at the stop would help too, with my hip.",
R08,Suburbs,The app says “due” and then the bus just vanishes from the screen. We call them ghost buses.,
R09,Suburbs,"The price of a weekly ticket has gone up twice since spring, and I only go in three days a week.",
R10,Town,Three come at once and then nothing for forty minutes.,
R11,Village,I'd use it for nights out if it ran past ten. A taxi home costs me £18.,
R12,Suburbs,Someone smashed the glass in the Mill Lane shelter a year ago and the wind goes straight through. Is anyone going to fix it?,
R13,Suburbs,"Tell us when one is cancelled! I don't mind walking, I mind not knowing.",
R14,,I work from home now.,
R15,Suburbs,A driver shut the doors on my son while he was looking for his pass.,Child fares should run to 18 while they're still at school.
R16,Village,"Waiting is the worst part. My stop is a pole in a hedge: no shelter, no bench, nothing to keep the rain off.",
R17,Town,"I don't feel safe on the top deck after dark, and the last bus is often late. I text my sister the whole way home.",
R18,Town,There's one wheelchair space and it's usually full of pushchairs. Last week I watched three buses go without me.,"When the ramp jams, most drivers are lovely about it."
R19,Suburbs,Every route goes through the centre. The hospital is two miles from me and it takes two buses and an hour.,
R20,Town,Clean them. The seats smell of chips and the floor is sticky.,
R21,Suburbs,One ticket that works on both companies' buses. I pay twice to go four miles.,
R22,Suburbs,It's so crowded at 8 that it sails past our stop with the sign saying full.,
R23,Suburbs,"A direct route to the business park, without changing in the centre.",
R24,Suburbs,Lighting at the stops. In winter I'm waiting alone in the dark and it doesn't feel safe.,
R25,Town,Just be on time.,"Honestly, just be on time."
R26,Town,The screen at the station has shown the same three departures since March.,
R27,Village,I start at the bakery at 5:30. The first bus is at 6:45.,
R28,Town,"Getting a double pushchair on is a nightmare, and I feel awful taking the wheelchair space.",
R29,Suburbs,Make it £1 and I'd sell the car.,
R30,Town,"Groups of lads shouting and vaping at the back. Nobody says anything, and my mum won't ride alone now.",
R31,Town,"No complaints. It's warm, it's cheap with my pass, and I get to read.",
R32,Suburbs,"Bus lanes. What's the point of sitting in the same traffic jam, only slower?",
R33,Village,They moved our stop to a verge with no pavement. It's a mud bath when it rains.,
R34,Town,"I'm partially sighted, so I need the stops announced. Half the time the speaker is switched off.","The timetable's print is tiny, and the app won't work with my screen reader."
R35,Village,More at weekends. My café opens on Saturdays and none of my staff can get in.,
R36,Town,Windows so dirty you can't see where to get off.,
R37,Suburbs,It got cancelled so often that my manager gave me a warning. I bought a bike 🚲,
R38,Village,Bring back the route to Upper Leigh. The village has had nothing for two years.,
R39,Suburbs,Standing room only after school finishes. Put on a double-decker!,
R40,Town,"Singles, returns, day riders, zones… I never know which ticket to ask for, so I walk.",
R41,,Not sure.,
R42,Village,"A tracker I can trust, so I can wait in my kitchen and not in the cold.",
R43,Town,Some drivers brake so hard that people fall over. Others couldn't be kinder.,
R44,Town,"Cheaper, later, and on time. That's all any of us want.",
