{"edition":2,"archive":{"answers":[[2,{"indicator":{"kind":"domain","value":"evil.example"},"first_at":"2026-01-08T08:50:56.296550Z","by_service":{"rep":"malicious"}}]],"follow_ups":[[1,{"id":"CI","priority":"routine","reported_at":"2026-01-08T08:50:56.582484Z","seconds":1000000000,"leads":[[2,{"indicator":{"kind":"domain","value":"evil.example"},"told":["malicious"]}],[3,{"indicator":{"kind":"domain","value":"x.deal.merger.example"},"told":["unknown"]}],[4,{"indicator":{"kind":"domain","value":"merger.example"},"told":["unknown"]}],[5,{"indicator":{"kind":"domain","value":"wait.example"},"told":["unknown"]}]],"has_unread_link":true,"is_unfollowed":false,"is_summarized":false,"parents":{"merger.example":["x.deal.merger.example"]}}]],"last_number":5}}