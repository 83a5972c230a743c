NAME,MD
Heather,2380
Tarbert,2413.5
Ness,2428.5
Etive,2452.5
Rannoch,2459
Dunlin,2462
