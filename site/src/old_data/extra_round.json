{"accounts":[{"id":2,"contract":{"terms":{"agency":"Studio","client":"Acme","project":"Atlas","included_rounds":2,"rate":100.00,"currency":"usd"},"deliverables":[{"id":1,"title":"Poster","stage":"production","version":3,"approved_version":0,"signed_off":[],"requests":[{"answers":{"asker":"client","cause":"feedback","name":"","note":"Make it warmer"},"version":1,"reopened":[],"to":"production"},{"answers":{"asker":"client","cause":"feedback","name":"","note":"Make it warmer"},"version":2,"reopened":[],"to":"review"},{"answers":{"asker":"client","cause":"mistake","name":"","note":"The price is wrong"},"version":2,"reopened":[],"to":"production"},{"answers":{"asker":"client","cause":"feedback","name":"","note":"Make it warmer"},"version":3,"reopened":[],"to":"production"}],"steps":[{"date":"2027-01-01","event":"started","stage":"brief"},{"date":"2027-01-02","event":{"delivered":1},"stage":"review"},{"date":"2027-01-03","event":{"requested":0},"stage":"production"},{"date":"2027-01-04","event":{"delivered":2},"stage":"review"},{"date":"2027-01-05","event":{"requested":1},"stage":"review"},{"date":"2027-01-05","event":{"requested":2},"stage":"production"},{"date":"2027-01-06","event":{"delivered":3},"stage":"review"},{"date":"2027-01-07","event":{"requested":3},"stage":"production"}]}],"ledger":{"entries":[[1,{"work":{"deliverable":1,"request":3},"date":"2027-01-07","hours":3.00,"note":"","is_waived":false}]],"orders":[{"date":"2027-01-08","terms":{"agency":"Studio","client":"Acme","project":"Atlas","included_rounds":2,"rate":100.00,"currency":"usd"},"entries":[[1,{"work":{"deliverable":1,"request":3},"date":"2027-01-07","hours":3.00,"note":"","is_waived":false}]],"deliverables":[{"id":1,"title":"Poster","stage":"production","version":3,"approved_version":0,"signed_off":[],"requests":[{"answers":{"asker":"client","cause":"feedback","name":"","note":"Make it warmer"},"version":1,"reopened":[],"to":"production"},{"answers":{"asker":"client","cause":"feedback","name":"","note":"Make it warmer"},"version":2,"reopened":[],"to":"review"},{"answers":{"asker":"client","cause":"mistake","name":"","note":"The price is wrong"},"version":2,"reopened":[],"to":"production"},{"answers":{"asker":"client","cause":"feedback","name":"","note":"Make it warmer"},"version":3,"reopened":[],"to":"production"}],"steps":[{"date":"2027-01-01","event":"started","stage":"brief"},{"date":"2027-01-02","event":{"delivered":1},"stage":"review"},{"date":"2027-01-03","event":{"requested":0},"stage":"production"},{"date":"2027-01-04","event":{"delivered":2},"stage":"review"},{"date":"2027-01-05","event":{"requested":1},"stage":"review"},{"date":"2027-01-05","event":{"requested":2},"stage":"production"},{"date":"2027-01-06","event":{"delivered":3},"stage":"review"},{"date":"2027-01-07","event":{"requested":3},"stage":"production"}]}],"status":"issued"}],"next_id":2},"next_id":2},"is_sample":false}]}
