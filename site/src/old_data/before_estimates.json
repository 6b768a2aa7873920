{"accounts":[{"id":1000007,"contract":{"terms":{"agency":"Studio","client":"Acme","project":"Atlas","included_rounds":2,"rate":100.00,"currency":"usd"},"deliverables":[{"id":1,"title":"Poster","stage":"brief","version":0,"approved_version":0,"signed_off":[],"requests":[{"answers":{"asker":"client","cause":"new_scope","name":"","note":"Add a French version"},"version":0,"reopened":[],"to":"brief","is_old":false}],"steps":[{"date":"2027-01-01","event":"started","stage":"brief"},{"date":"2027-01-01","event":{"requested":0},"stage":"brief"}]}],"ledger":{"entries":[[1,{"work":{"deliverable":1},"date":"2027-01-01","hours":8.00,"note":"","is_waived":false}],[2,{"work":{"deliverable":1,"request":0},"date":"2027-01-02","hours":3.00,"note":"","is_waived":false}],[3,{"work":{"deliverable":1,"request":0},"date":"2027-01-03","hours":1.00,"note":"","is_waived":false}],[4,{"work":{"deliverable":1,"request":0},"date":"2027-01-04","hours":1.50,"note":"","is_waived":true}],[5,{"work":{"deliverable":1,"request":0},"date":"2027-01-05","hours":2.00,"note":"","is_waived":false}]],"orders":[{"date":"2027-01-02","terms":{"agency":"Studio","client":"Acme","project":"Atlas","included_rounds":2,"rate":100.00,"currency":"usd"},"entries":[[2,{"work":{"deliverable":1,"request":0},"date":"2027-01-02","hours":3.00,"note":"","is_waived":false}]],"deliverables":[{"id":1,"title":"Poster","stage":"brief","version":0,"approved_version":0,"signed_off":[],"requests":[{"answers":{"asker":"client","cause":"new_scope","name":"","note":"Add a French version"},"version":0,"reopened":[],"to":"brief","is_old":false}],"steps":[{"date":"2027-01-01","event":"started","stage":"brief"},{"date":"2027-01-01","event":{"requested":0},"stage":"brief"}]}],"status":"void"},{"date":"2027-01-03","terms":{"agency":"Studio","client":"Acme","project":"Atlas","included_rounds":2,"rate":100.00,"currency":"usd"},"entries":[[2,{"work":{"deliverable":1,"request":0},"date":"2027-01-02","hours":3.00,"note":"","is_waived":false}],[3,{"work":{"deliverable":1,"request":0},"date":"2027-01-03","hours":1.00,"note":"","is_waived":false}]],"deliverables":[{"id":1,"title":"Poster","stage":"brief","version":0,"approved_version":0,"signed_off":[],"requests":[{"answers":{"asker":"client","cause":"new_scope","name":"","note":"Add a French version"},"version":0,"reopened":[],"to":"brief","is_old":false}],"steps":[{"date":"2027-01-01","event":"started","stage":"brief"},{"date":"2027-01-01","event":{"requested":0},"stage":"brief"}]}],"status":"issued"}],"next_id":6},"next_id":2},"is_sample":false,"is_archived":false}]}
