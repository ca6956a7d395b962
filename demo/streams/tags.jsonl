{"kind":"tag","sensor":"radio","seq":1,"lane":1,"at":"2027-03-01T09:00:00.000Z","tag":"T-88","plate":"AB 123"}
{"kind":"tag","sensor":"radio","seq":1,"lane":1,"at":"2027-03-01T09:00:00.000Z","tag":"T-88","plate":"AB 123"}
{"kind":"tag","sensor":"radio","seq":2,"lane":1,"at":"2027-03-01T09:00:05.250Z","tag":"T-41","plate":"EF 789"}
