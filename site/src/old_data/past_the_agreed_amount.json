{"accounts":[{"id":54098123093446,"contract":{"terms":{"agency":"Atlas","client":"Atlas","project":"Atlas","included_rounds":2,"rate":80.00,"currency":"usd"},"deliverables":[{"id":1,"title":"Poster","stage":"brief","version":0,"approved_version":0,"signed_off":[],"requests":[{"answers":{"asker":"client","cause":"new_scope","name":"","note":"Try it in blue"},"version":0,"reopened":[],"to":"brief","is_old":false}],"steps":[{"date":"2027-03-01","event":"started","stage":"brief"},{"date":"2027-03-01","event":{"requested":0},"stage":"brief"}]}],"ledger":{"entries":[[1,{"work":{"deliverable":1,"request":0},"date":"2027-03-01","hours":5.00,"note":"","is_waived":false,"waived_part":0.00}],[2,{"work":{"deliverable":1,"request":0},"date":"2027-03-01","hours":3.00,"note":"","is_waived":false,"waived_part":0.00}]],"orders":[{"date":"2027-03-01","terms":{"agency":"Atlas","client":"Atlas","project":"Atlas","included_rounds":2,"rate":100.00,"currency":"usd"},"entries":[[1,{"work":{"deliverable":1,"request":0},"date":"2027-03-01","hours":5.00,"note":"","is_waived":false,"waived_part":0.00}]],"deliverables":[{"id":1,"title":"Poster","stage":"brief","version":0,"approved_version":0,"signed_off":[],"requests":[{"answers":{"asker":"client","cause":"new_scope","name":"","note":"Try it in blue"},"version":0,"reopened":[],"to":"brief","is_old":false}],"steps":[{"date":"2027-03-01","event":"started","stage":"brief"},{"date":"2027-03-01","event":{"requested":0},"stage":"brief"}]}],"agreements":[{"work":{"deliverable":1,"request":0},"estimate":0,"hours":5.00,"rate":100.00,"consent":{"name":"Maya","date":"2027-03-01"}}],"beside":[],"shows_our_ideas":false,"status":"issued"},{"date":"2027-03-01","terms":{"agency":"Atlas","client":"Atlas","project":"Atlas","included_rounds":2,"rate":80.00,"currency":"usd"},"entries":[[2,{"work":{"deliverable":1,"request":0},"date":"2027-03-01","hours":3.00,"note":"","is_waived":false,"waived_part":0.00}]],"deliverables":[{"id":1,"title":"Poster","stage":"brief","version":0,"approved_version":0,"signed_off":[],"requests":[{"answers":{"asker":"client","cause":"new_scope","name":"","note":"Try it in blue"},"version":0,"reopened":[],"to":"brief","is_old":false}],"steps":[{"date":"2027-03-01","event":"started","stage":"brief"},{"date":"2027-03-01","event":{"requested":0},"stage":"brief"}]}],"agreements":[{"work":{"deliverable":1,"request":0},"estimate":1,"hours":8.00,"rate":80.00,"consent":{"name":"Maya","date":"2027-03-01"}}],"beside":[],"shows_our_ideas":false,"status":"issued"}],"estimates":[{"date":"2027-03-01","terms":{"agency":"Atlas","client":"Atlas","project":"Atlas","included_rounds":2,"rate":100.00,"currency":"usd"},"card":{"id":1,"title":"Poster","stage":"brief","version":0,"approved_version":0,"signed_off":[],"requests":[{"answers":{"asker":"client","cause":"new_scope","name":"","note":"Try it in blue"},"version":0,"reopened":[],"to":"brief","is_old":false}],"steps":[{"date":"2027-03-01","event":"started","stage":"brief"},{"date":"2027-03-01","event":{"requested":0},"stage":"brief"}]},"hours":[[0,5.00]],"outcome":{"agreed":{"name":"Maya","date":"2027-03-01"}}},{"date":"2027-03-01","terms":{"agency":"Atlas","client":"Atlas","project":"Atlas","included_rounds":2,"rate":80.00,"currency":"usd"},"card":{"id":1,"title":"Poster","stage":"brief","version":0,"approved_version":0,"signed_off":[],"requests":[{"answers":{"asker":"client","cause":"new_scope","name":"","note":"Try it in blue"},"version":0,"reopened":[],"to":"brief","is_old":false}],"steps":[{"date":"2027-03-01","event":"started","stage":"brief"},{"date":"2027-03-01","event":{"requested":0},"stage":"brief"}]},"hours":[[0,8.00]],"outcome":{"agreed":{"name":"Maya","date":"2027-03-01"}}}],"next_id":3},"next_id":2},"is_sample":false,"is_archived":false}]}