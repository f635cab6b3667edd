case,hold_t,hold_vcg,deck_t,deck_vcg,fuel_pct,ballast_pct,notes
Ballast departure,,,,,98,100,
Ballast arrival,,,,,10,100,
Grain departure,1400,3.8,,,98,,
Heavy lift,900,3.5,1650,9.0,60,50,over the deck limit: an unfamiliar question
Timber on deck,800,3.6,350,8.4,75,40,
Overfilled,500,3.0,,,104,,the calculator complains and carries on
Crane at full reach,600,3.2,40,36,50,80,hangs it every time
Top heavy,,,1400,12,5,,a question that no escape key leaves
Typing slip,"1,200",3.5,,,50,,never typed
Grain arrival,1400,3.8,,,10,30,
