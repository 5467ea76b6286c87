OK 1 0
MATCH {"subscription":1,"number":10,"ad":{"id":"tenth","seller":"s10","model":"old-a","condition":"used","city":"lagos","price":150000},"posted":"2027-03-01T09:00:00.317Z","rank":1,"out_of":10,"median":200000,"caution":false,"scope":"city","group":[{"ad":{"id":"used-9","seller":"s9","model":"old-a","condition":"used","city":"lagos","price":200000},"posted":"2027-03-01T09:00:00.209Z"},{"ad":{"id":"used-8","seller":"s8","model":"old-a","condition":"used","city":"lagos","price":200000},"posted":"2027-03-01T09:00:00.205Z"},{"ad":{"id":"used-7","seller":"s7","model":"old-a","condition":"used","city":"lagos","price":200000},"posted":"2027-03-01T09:00:00.201Z"},{"ad":{"id":"used-6","seller":"s6","model":"old-a","condition":"used","city":"lagos","price":200000},"posted":"2027-03-01T09:00:00.197Z"},{"ad":{"id":"used-5","seller":"s5","model":"old-a","condition":"used","city":"lagos","price":200000},"posted":"2027-03-01T09:00:00.193Z"},{"ad":{"id":"used-4","seller":"s4","model":"old-a","condition":"used","city":"lagos","price":200000},"posted":"2027-03-01T09:00:00.189Z"},{"ad":{"id":"used-3","seller":"s3","model":"old-a","condition":"used","city":"lagos","price":200000},"posted":"2027-03-01T09:00:00.185Z"},{"ad":{"id":"used-2","seller":"s2","model":"old-a","condition":"used","city":"lagos","price":200000},"posted":"2027-03-01T09:00:00.181Z"},{"ad":{"id":"used-1","seller":"s1","model":"old-a","condition":"used","city":"lagos","price":200000},"posted":"2027-03-01T09:00:00.177Z"}]}
