{"accounts":[{"id":54098123093446,"contract":{"terms":{"agency":"Atlas","client":"Atlas","project":"Atlas","included_rounds":2,"rate":100.00,"currency":"usd"},"deliverables":[{"id":1,"title":"Poster","stage":"brief","version":0,"approved_version":0,"signed_off":[],"requests":[{"answers":{"asker":"agency","cause":"feedback","name":"Dan","note":"Their logo is dreadful"},"version":0,"reopened":[],"to":"brief","is_old":false},{"answers":{"asker":"agency","cause":"new_scope","name":"Jo","note":"Add a mascot"},"version":0,"reopened":["brief"],"to":"brief","is_old":false},{"answers":{"asker":"client","cause":"new_scope","name":"","note":"Add a banner"},"version":0,"reopened":[],"to":"brief","is_old":false}],"steps":[{"date":"2027-03-01","event":"started","stage":"brief"},{"date":"2027-03-01","event":{"requested":0},"stage":"brief"},{"date":"2027-03-01","event":{"signed_off":"brief"},"stage":"concept"},{"date":"2027-03-01","event":{"requested":1},"stage":"brief"},{"date":"2027-03-01","event":{"requested":2},"stage":"brief"}]}],"ledger":{"entries":[[1,{"work":{"deliverable":1,"request":0},"date":"2027-03-01","hours":3.00,"note":"","is_waived":false,"waived_part":0.00}],[2,{"work":{"deliverable":1,"request":1},"date":"2027-03-01","hours":1.00,"note":"","is_waived":false,"waived_part":0.00}],[3,{"work":{"deliverable":1,"request":2},"date":"2027-03-01","hours":2.00,"note":"","is_waived":false,"waived_part":0.00}]],"orders":[{"date":"2027-03-01","terms":{"agency":"Atlas","client":"Atlas","project":"Atlas","included_rounds":2,"rate":100.00,"currency":"usd"},"entries":[[3,{"work":{"deliverable":1,"request":2},"date":"2027-03-01","hours":2.00,"note":"","is_waived":false,"waived_part":0.00}]],"deliverables":[{"id":1,"title":"Poster","stage":"brief","version":0,"approved_version":0,"signed_off":[],"requests":[{"answers":{"asker":"agency","cause":"feedback","name":"Dan","note":"Their logo is dreadful"},"version":0,"reopened":[],"to":"brief","is_old":false},{"answers":{"asker":"agency","cause":"new_scope","name":"Jo","note":"Add a mascot"},"version":0,"reopened":["brief"],"to":"brief","is_old":false},{"answers":{"asker":"client","cause":"new_scope","name":"","note":"Add a banner"},"version":0,"reopened":[],"to":"brief","is_old":false}],"steps":[{"date":"2027-03-01","event":"started","stage":"brief"},{"date":"2027-03-01","event":{"requested":0},"stage":"brief"},{"date":"2027-03-01","event":{"signed_off":"brief"},"stage":"concept"},{"date":"2027-03-01","event":{"requested":1},"stage":"brief"},{"date":"2027-03-01","event":{"requested":2},"stage":"brief"}]}],"agreements":[],"beside":[],"status":"issued"}],"estimates":[],"next_id":4},"next_id":2},"is_sample":false,"is_archived":false}]}
