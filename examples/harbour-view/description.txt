Welcome to the Harbour View, a short walk from the beach. Enjoy free parking
and WiFi, with no hidden fees. Our outdoor pool is open from May to September,
and the sauna is open all year. Sorry, no pets.

All rooms are air-conditioned, and some have a balcony.

Family Suite
Two queen beds and a kitchenette. Sleeps up to 5 guests.
