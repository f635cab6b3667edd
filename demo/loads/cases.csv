case,loads,notes
Lightship,,
Grain departure,Grain; Departure,
Grain arrival,Grain; Arrival,
Heavy lift,Project; Departure,over the deck limit: an unfamiliar question
Both ends,Grain; Departure; Arrival,two loads fill one tank: never typed
