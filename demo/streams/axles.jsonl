{"kind":"axles","sensor":"road","seq":1,"lane":1,"at":"2027-03-01T09:00:00.050Z","axles":2}
{"kind":"axles","sensor":"road","seq":2,"lane":2,"at":"2027-03-01T09:00:00.100Z","axles":5}
{"kind":"axles","sensor":"road","seq":3,"lane":1,"at":"2027-03-01T09:00:05.000Z","axles":2}
{"kind":"axles","sensor":"road","seq":4,"lane":1,"at":"2027-03-01T09:00:05.500Z","axles":3}
