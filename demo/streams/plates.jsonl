{"kind":"plate","sensor":"camera","seq":1,"lane":1,"at":"2027-03-01T09:00:00.090Z","plate":"AB123","confidence":97}
{"kind":"plate","sensor":"camera","seq":2,"lane":2,"at":"2027-03-01T09:00:00.120Z","plate":"CD456","confidence":95}
