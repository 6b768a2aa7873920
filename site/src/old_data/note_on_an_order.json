{"accounts":[{"id":54098123093446,"contract":{"terms":{"agency":"Atlas","client":"Atlas","project":"Atlas","included_rounds":2,"rate":100.00,"currency":"usd"},"deliverables":[{"id":1,"title":"Poster","stage":"brief","version":0,"approved_version":0,"signed_off":[],"requests":[{"answers":{"asker":"client","cause":"new_scope","name":"","note":"Try it in blue"},"version":0,"reopened":[],"to":"brief","is_old":false}],"steps":[{"date":"2027-03-01","event":"started","stage":"brief"},{"date":"2027-03-01","event":{"requested":0},"stage":"brief"}]}],"ledger":{"entries":[[1,{"work":{"deliverable":1,"request":0},"date":"2027-03-01","hours":1.00,"note":"Client is hopeless","is_waived":false,"waived_part":0.00}]],"orders":[{"date":"2027-03-01","terms":{"agency":"Atlas","client":"Atlas","project":"Atlas","included_rounds":2,"rate":100.00,"currency":"usd"},"entries":[[1,{"work":{"deliverable":1,"request":0},"date":"2027-03-01","hours":1.00,"note":"Client is hopeless","is_waived":false,"waived_part":0.00}]],"deliverables":[{"id":1,"title":"Poster","stage":"brief","version":0,"approved_version":0,"signed_off":[],"requests":[{"answers":{"asker":"client","cause":"new_scope","name":"","note":"Try it in blue"},"version":0,"reopened":[],"to":"brief","is_old":false}],"steps":[{"date":"2027-03-01","event":"started","stage":"brief"},{"date":"2027-03-01","event":{"requested":0},"stage":"brief"}]}],"agreements":[],"beside":[],"shows_our_ideas":false,"status":"issued"}],"estimates":[],"next_id":2},"next_id":2},"is_sample":false,"is_archived":false}]}