{"by_service":{"rep":{"running":0,"ended":[{"by":"2026-01-08T08:52:48.000Z","calls":1}]}}}